// What a viewer's hands do to a tab. Nothing here knows of the world.
import shading { Vec2 }
import test_tabs { BrowserTab, css, role }

pub type Pointer = finger | mouse

// Presses on whatever is at this pixel of the window, and stays down.
pub fn hold(tab: BrowserTab, pointer: Pointer, pixel: Vec2) {
  match pointer {
    :finger => tab.finger_down(css("main"), F64(pixel.x), F64(pixel.y))
    :mouse => {
      move_to(tab, :mouse, pixel)
      tab.pointer_down()
    }
  }
}

pub fn move_to(tab: BrowserTab, pointer: Pointer, pixel: Vec2) {
  match pointer {
    :finger => tab.finger_move(css("main"), F64(pixel.x), F64(pixel.y))
    :mouse => tab.point_at(css("main"), F64(pixel.x), F64(pixel.y))
  }
}

pub fn lift(tab: BrowserTab, pointer: Pointer) {
  match pointer {
    :finger => tab.finger_up()
    :mouse => tab.pointer_up()
  }
}

pub fn tap(tab: BrowserTab, pointer: Pointer, pixel: Vec2) {
  hold(tab, pointer, pixel)
  lift(tab, pointer)
}

pub fn drag(tab: BrowserTab, pointer: Pointer, from: Vec2, to: Vec2) {
  hold(tab, pointer, from)
  move_to(tab, pointer, to)
  lift(tab, pointer)
}

// Presses this key until the target has the focus.
pub fn tab_to(tab: BrowserTab, target: Str, key: Str = "tab") {
  for _ in 0..80 {
    if not tab.is_focused(target) { tab.press(key) }
  }

  expect tab.is_focused(target)
}

pub fn use_by_keys(tab: BrowserTab, label: Str, key: Str = "tab") {
  tab_to(tab, role(:button, label), key: key)
  tab.press("enter")
}

// Presses Enter on the map until the notebook has these words.
pub fn follow_by_keys(tab: BrowserTab, words_on_notebook: Str) {
  tab.press_in(css("canvas"), "enter")
  while not tab.has_text(css(".notebook"), words_on_notebook) { tab.press("enter") }
}

pub fn start_over(tab: BrowserTab) {
  tab.click("Start over")
  tab.click("Forget it all")
}
