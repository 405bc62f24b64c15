// Every way of pressing on the page. A click and a drag are made of `press`, `move` and `lift`.
import shading { Vec2 }
import test_tabs { BrowserTab, css }
import ./microscope { pass_time, pixel_of }

pub type Device = mouse | finger | second_finger | keys

pub const mouse = Device.mouse
pub const finger = Device.finger
pub const second_finger = Device.second_finger
pub const keys = Device.keys

// A place is where that place on the slide would be drawn if the view had never moved. A pixel is
// the window's, whatever is there.
pub type Aim = place(Vec2) | pixel(F64, F64)

// The element that a step goes by, and a pixel from its top left corner.
fn Aim.locate(self, tab: BrowserTab) -> (Text, F64, F64) {
  match self {
    :place(place) => {
      (x, y) = pixel_of(tab, place)
      (css("canvas"), x, y)
    }
    :pixel(x, y) => {
      top = if tab.is_visible("Close") { css("dialog") } else { css("main") }
      box = tab.bounding_box(top)
      (top, x - box.x, y - box.y)
    }
  }
}

// The keys can't aim, so the mouse takes the tool there first.
pub fn Device.press(self, tab: BrowserTab, at: Aim) {
  (target, x, y) = at.locate(tab)
  match self {
    :mouse => {
      tab.point_at(target, x, y)
      tab.pointer_down()
    }
    :finger => tab.finger_down(target, x, y)
    :second_finger => tab.finger_down(target, x, y, finger: 2)
    :keys => {
      tab.point_at(target, x, y)
      tab.focus(css("canvas"))
      tab.key_down("space")
    }
  }
}

// A mouse that isn't pressed only points. The keys move by one press of an arrow, wherever `to` is.
pub fn Device.move(self, tab: BrowserTab, to: Aim) {
  (target, x, y) = to.locate(tab)
  match self {
    :mouse => tab.point_at(target, x, y)
    :finger => tab.finger_move(target, x, y)
    :second_finger => tab.finger_move(target, x, y, finger: 2)
    :keys => {
      tab.focus(css("canvas"))
      tab.key_repeat("space")
      tab.press("down")
    }
  }
}

pub fn Device.lift(self, tab: BrowserTab) {
  match self {
    :mouse => tab.pointer_up()
    :finger => tab.finger_up()
    :second_finger => tab.finger_up(finger: 2)
    :keys => tab.key_up("space")
  }
}

pub fn Device.click(self, tab: BrowserTab, at: Aim, held: Duration = 0s) {
  @press(tab, at)
  if held > 0s { pass_time(tab, held) }
  @lift(tab)
}

pub fn Device.drag(self, tab: BrowserTab, from: Aim, to: Aim) {
  @press(tab, from)
  @move(tab, to)
  @lift(tab)
}
