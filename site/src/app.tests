import shading { vec2 }
import test_tabs { BrowserTab, TestColor, css, open_blank_tab, wait }
import ./sim/skin { Chamber }

with test_tabs

// The GPU is slow, since it's software, so it only draws when a test looks.
fn open_microscope() -> BrowserTab {
  tab = open_blank_tab()
  tab.add_gpu()
  tab.resize(960, 560)
  tab.set_frame_rate(10)
  tab.visit("/")
  tab.set_gpu_drawing(false)
  tab
}

fn look(tab: BrowserTab) {
  tab.set_gpu_drawing(true)
  wait(200ms)
}

fn pass_time(tab: BrowserTab, time: Duration) {
  tab.set_gpu_drawing(false)
  wait(time)
}

// Where a place should be drawn, if 156 by 116 squares are fitted in the middle of the canvas.
fn pixel_of(tab: BrowserTab, place: Vec2) -> (F64, F64) {
  box = tab.bounding_box(css("canvas"))
  scale = min(box.width / 156.0, box.height / 116.0)
  (box.width / 2.0 + F64(place.x - 72.0) * scale, box.height / 2.0 + F64(place.y - 52.0) * scale)
}

fn color_of(tab: BrowserTab, place: Vec2) -> TestColor {
  (x, y) = pixel_of(tab, place)
  tab.color_at(css("canvas"), x, y)
}

fn point_to(tab: BrowserTab, place: Vec2) {
  (x, y) = pixel_of(tab, place)
  tab.point_at(css("canvas"), x, y)
}

fn hold(tab: BrowserTab, place: Vec2, time: Duration) {
  point_to(tab, place)
  tab.pointer_down()
  pass_time(tab, time)
  tab.pointer_up()
}

fn chamber_near(place: Vec2) -> Chamber {
  skin.peel(1).min_by(chamber => (chamber.center - place).length()) else panic("there's no skin")
}

// A place that's just inside a cell's farthest corner.
fn far_end(chamber: Chamber) -> Vec2 {
  corner = chamber.corners.max_by(it => (it - chamber.center).length()) else chamber.center
  chamber.center.mix(corner, 0.8)
}

fn is_purple(color: TestColor) -> Bool { color.r > color.g + 30 and color.b > color.g + 30 }

fn is_aqua(color: TestColor) -> Bool { color.g > color.r + 15 and color.b > color.r + 15 }

test "a cell pulls away from its wall in brine, and deepens in color" {
  set_time_limit(4m)
  tab = open_microscope()
  cell = chamber_near(vec2(20, 52))
  look(tab)
  plump = color_of(tab, cell.center)
  expect is_purple(plump) and is_purple(color_of(tab, far_end(cell)))
  expect not is_purple(color_of(tab, cell.corners[0]))

  hold(tab, vec2(4, 52), 6s)
  look(tab)
  expect not is_purple(color_of(tab, far_end(cell)))
  expect color_of(tab, cell.center).g < plump.g - 20
  expect is_aqua(color_of(tab, vec2(3, 40))) and not is_aqua(color_of(tab, vec2(140, 10)))
}
