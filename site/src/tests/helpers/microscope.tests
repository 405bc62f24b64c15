// Opens the page with a GPU, and finds places on its picture.
import shading { Vec2, vec2 }
import test_tabs { BrowserTab, TestColor, css, open_blank_tab, wait }
import ../../sim/grid
import ../../sim/paper { Edge }
import ../../sim/skin { Chamber }

// A place in a cell that the lesson leaves alone.
pub const bystander = vec2(30, 24)

// The picture is 640 by 560 pixels, at the window's top left.
//
// The GPU is software, so it only draws when a test looks. Even so, a second of the page's time
// takes about a real one, and many more on a busy machine. Stet gives a test 30 seconds, so each
// that calls this begins with `set_time_limit(16m)`. That can't be done here, since Stet takes the
// limit only as a literal in the test itself.
pub fn open_microscope() -> BrowserTab {
  tab = open_blank_tab()
  tab.add_gpu()
  tab.resize(960, 560)
  tab.set_frame_rate(10)
  tab.visit("/")
  tab.set_gpu_drawing(false)
  tab
}

pub fn open_with(tool: Str) -> BrowserTab {
  tab = open_microscope()
  tab.click(tool)
  wait(200ms)
  tab
}

pub fn look(tab: BrowserTab) {
  tab.set_gpu_drawing(true)
  wait(200ms)
}

pub fn pass_time(tab: BrowserTab, time: Duration) {
  tab.set_gpu_drawing(false)
  wait(time)
}

pub fn zoom_in(tab: BrowserTab, times: Int) {
  for _ in 0..times { tab.press_in("Zoom in", "enter") }
}

pub fn chamber_near(place: Vec2) -> Chamber {
  skin.peel(1).min_by(chamber => (chamber.center - place).length()) else panic("there's no skin")
}

// Where a place should be drawn, if 156 by 116 squares are fitted in the middle of the canvas.
pub fn pixel_of(tab: BrowserTab, place: Vec2) -> (F64, F64) {
  box = tab.bounding_box(css("canvas"))
  scale = min(box.width / 156.0, box.height / 116.0)
  (box.width / 2.0 + F64(place.x - 72.0) * scale, box.height / 2.0 + F64(place.y - 52.0) * scale)
}

pub fn color_of(tab: BrowserTab, place: Vec2) -> TestColor {
  (x, y) = pixel_of(tab, place)
  tab.color_at(css("canvas"), x, y)
}

// The edges at which paper is drawn, just beyond the coverslip.
pub fn papered_edges(tab: BrowserTab) -> List<Edge> {
  look(tab)
  Edge.all.filter(edge => color_of(tab, grid.middle + (grid.middle + 2.0) * edge.outward).g > 80)
}
