// Finds things in a tab and reads them. Nothing here changes the page, or knows of the twin.
import shading { Vec2, vec2 }
import test_tabs { BoundingBox, BrowserTab, TestColor, css }
import ../land/valley { Valley }
import ../rules/notebook { Side }

// ## Buttons and words

pub const send_home = "Send this tour home"

pub const how_to_make_one =
  "To make a border, build a bridge between a valley that keeps left and one that keeps right."

pub fn bridge_button(crossing: Size) -> Text { css("[data-control=bridge-{crossing}]") }

pub fn gate_button(crossing: Size) -> Text { css("[data-control=gate-{crossing}]") }

pub fn tour_button(valley: Valley, side: Side) -> Text {
  "Send a tour that keeps {side.name} to {valley.title}"
}

pub fn tour_buttons_off(tab: BrowserTab) -> Int { tab.count(css(".tour-button:disabled")) }

// The name on the notebook, if one is open.
pub fn followed(tab: BrowserTab) -> List<Text> { tab.texts(css(".notebook h2")) }

// What the button on the open notebook reads, and whether it's on.
pub fn home_button(tab: BrowserTab) -> (Text, Bool) {
  (tab.texts(css(".send-home")).join("|"), not tab.is_disabled(css(".send-home")))
}

// The chart's word for each valley.
pub fn chart(tab: BrowserTab) -> List<Text> { tab.texts(css(".customs li b")) }

// ## Where things are

pub fn middle_of(box: BoundingBox) -> Vec2 {
  vec2(F32(box.x + box.width / 2), F32(box.y + box.height / 2))
}

pub fn is_inside(box: BoundingBox, pixel: Vec2, margin: F64) -> Bool {
  box.x - margin < F64(pixel.x) < box.x + box.width + margin
    and box.y - margin < F64(pixel.y) < box.y + box.height + margin
}

pub fn is_within(box: BoundingBox, outer: BoundingBox) -> Bool {
  0 <= box.x - outer.x <= outer.width - box.width
    and 0 <= box.y - outer.y <= outer.height - box.height
}

// What the window does show. `origin` is the pixel where it has the map's (0, 0).
pub data View { origin: Vec2, scale: F32 }

// This goes by where two of the signs are, and uses none of viewport.stet.
pub fn view_of(tab: BrowserTab) -> View {
  signs = tab.bounding_boxes(css(".signpost")).map(middle_of)
  (first, second) = (Valley.all[0].sign_place(), Valley.all[1].sign_place())
  scale = (signs[1] - signs[0]).length() / (second - first).length()
  View { origin: signs[0] - first * scale, scale }
}

pub fn View.to_window(self, place: Vec2) -> Vec2 { @origin + place * @scale }

pub fn View.to_map(self, pixel: Vec2) -> Vec2 { (pixel - @origin) / @scale }

// ## The picture

pub type Hue = red | blue | yellow | green | wood | pale | dark | gray

// The color of a habit, or of having none.
pub table hue_of(side: Side?) -> Hue {
  some(:left)  => :red
  some(:right) => :blue
  none         => :pale
}

pub fn color_of_pixel(tab: BrowserTab, pixel: Vec2) -> TestColor {
  tab.color_at(css("canvas"), F64(pixel.x), F64(pixel.y))
}

pub fn hue_of_pixel(tab: BrowserTab, pixel: Vec2) -> Hue {
  TestColor { r, g, b, .. } = color_of_pixel(tab, pixel)
  if r > g + 70 and r > b + 70 { return :red }
  if b > r + 90 and b > g + 40 { return :blue }
  if r > 220 and g > b + 100 { return :yellow }
  if g > r + 8 and g > b + 8 { return :green }
  if r > 150 and r > g + 10 and g > b + 20 { return :wood }
  if r + g + b > 540 { :pale } else if r + g + b < 240 { :dark } else { :gray }
}
