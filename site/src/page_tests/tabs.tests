// Ways for a test to open the page, and to read it back.
import test_tabs { BrowserTab, css, open_blank_tab, role }
import ../art/picture { Color }

// The game doesn't depend on these. Few frames and a narrow picture make whole nights quick to
// test.
pub table Display | width: Int | height: Int | frame_rate: Int {
  desktop         | 1280       | 800         | 20
  tiny            | 216        | 400         | 2
}

// `record` is what an earlier visit left in the browser's storage.
pub fn open_page(display: Display = :desktop, record: Str? = none) -> BrowserTab {
  tab = open_blank_tab()
  if record is not none { tab.store(:local, "best-applause", record) }
  tab.resize(display.width, display.height)
  tab.visit("/")
  tab.set_frame_rate(display.frame_rate)
  tab
}

pub fn begin_night(display: Display = :desktop, record: Str? = none) -> BrowserTab {
  tab = open_page(display, record)
  tab.press("space")
  tab
}

// Picks this square of the stamp card.
pub fn begin_practice(square: Str, record: Str? = none) -> BrowserTab {
  tab = open_page(:tiny, record)
  tab.click("Practice")
  tab.click(square)
  tab
}

pub fn scene_of(tab: BrowserTab) -> Text { tab.name_of(css("canvas")) }

pub const at_rest = "The kappa is upright. Drops: 60 in the dish, 0 in the air, 0 on the ground."
pub const dipping = "The kappa is dipping. Drops: 60 in the dish, 0 in the air, 0 on the ground."

pub const under_a_toss =
  "The kappa is upright. Drops: 0 in the dish, 60 in the air, 0 on the ground."

pub const bowing_beneath =
  "The kappa is bowing. Drops: 0 in the dish, 60 in the air, 0 on the ground."

pub const dry = "The kappa is bowing. Drops: 0 in the dish, 0 in the air, 60 on the ground."

pub fn caption_of(tab: BrowserTab) -> Text { tab.texts(role(:status)).join("") }

pub fn account_in(tab: BrowserTab) -> Text { tab.texts(css(".account[aria-live]")).join("") }

pub const let_go_sooner = "Let go sooner, to toss the water before the dish tips."

pub fn says_clean(tab: BrowserTab, in_a_row: Int) -> Bool {
  caption_of(tab) == "Practice: A clean try! That's {in_a_row} in a row."
}

pub fn record_of(tab: BrowserTab) -> Text? { tab.stored(:local, "best-applause") }

pub fn has_saved_a_stamp(tab: BrowserTab) -> Bool { tab.stored(:unsent, "stamps") is not none }

pub fn stamps_in(tab: BrowserTab) -> List<Text> {
  if tab.is_visible(role(:button, "Practice")) { tab.click("Practice") } else { tab.click("Pick") }
  squares = tab.screen().split('[').list().map(part => part.cut(']').0)
  stamped = squares.filter_map(name => name.strip_suffix(", stamped")).map(name => "{name}")
  expect tab.count(css(".stamp")) == stamped.size
  expect caption_of(tab).ends_with("You have {stamped.size} of 56.")
  stamped
}

// The canvas's color at a point of the picture, which has to be one of the eight.
pub fn color_at(tab: BrowserTab, x: Int, y: Int) -> Color {
  box = tab.bounding_box(css("canvas"))
  scale = box.height / 270.0

  // In a picture of odd width, column 0 is astride the middle.
  width = tab.attribute(css("canvas"), "width")?.to_int() else panic("the canvas has no width")
  (across, down) = (scale * (F64(x) + 0.5 * F64(1 - width % 2)), scale * (F64(y) + 0.5))
  seen = tab.color_at(css("canvas"), box.width / 2.0 + across, down)
  Color.all.first_where(
    color => (color.r, color.g, color.b, 255) == (seen.r, seen.g, seen.b, seen.a)
  ) else panic("the canvas has a ninth color")
}
