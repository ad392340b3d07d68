// The page as a whole. Each part of the game has its own tests in page_tests/.
import test_tabs { BrowserTab, css, wait }
import ./page_tests/moves { hold_space }
import ./page_tests/tabs { begin_night, begin_practice, open_page }

with test_tabs

test "a wider window shows more of the festival" {
  tab = open_page()
  tab.resize(1800, 500)
  wait(100ms)
  expect tab.attribute(css("canvas"), "width") == "640"
  tab.resize(390, 800)
  wait(100ms)
  expect tab.attribute(css("canvas"), "width") == "216"
  expect not tab.overflows_horizontally(css("html"))
}

test "the whole stamp card and every button fit a phone that's held either way" {
  set_time_limit(120s)
  (across, down) = each((320, 568), (390, 800), (568, 320), (800, 360))
  tab = open_page(:tiny)
  tab.resize(across, down)
  tab.click("Practice")
  footer = tab.bounding_box(css("footer"))
  squares = tab.bounding_boxes(css(".stamp-card button"))
  expect squares.size == 56 and squares.all(box => box.y + box.height <= footer.y - 8.0)
  for box in tab.bounding_boxes(css("button")) {
    expect box.width >= 24.0 and box.x >= 0.0 and box.x + box.width <= F64(across)
    expect box.height >= 24.0 and box.y >= 0.0 and box.y + box.height <= F64(down)
  }
}

test "on a phone, the picture keeps its size through practice, and has room for its lettering" {
  set_time_limit(120s)
  (across, down) = each((320, 568), (390, 660), (568, 340), (667, 325), (932, 340))
  tab = begin_practice("the cook, round 1")
  tab.resize(across, down)
  ready = tab.bounding_box(css("canvas"))
  expect ready.height >= 270.0 and not tab.overflows_horizontally(css("html"))

  // The cook has the longest caption.
  tab.press("space")
  expect tab.bounding_box(css("canvas")) == ready
}

test "pressing things at random breaks nothing" {
  set_time_limit(120s)
  tab = begin_night()
  tab.set_frame_rate(2)
  tab.run_random_steps(30)
}

test "pressing things at random in practice breaks nothing" {
  set_time_limit(120s)
  tab = begin_practice("the grandmother, round 7")
  tab.press("space")
  tab.run_random_steps(30)
}

fn pad_of(tab: BrowserTab) -> List<Text> { tab.texts(css(".pad")) }

test "on a phone, the pad says what a press would do in a night" {
  tab = open_page(:tiny)
  tab.resize(390, 800)
  expect pad_of(tab) == ["Begin"]
  tab.press("space")
  expect pad_of(tab) == ["Hold to bend"]
  tab.press("p")
  expect pad_of(tab) == ["Go on"]
  tab.press("p")

  // The dish runs dry between two frames, so the tally appears at this release.
  hold_space(tab, 3900ms)
  expect pad_of(tab) == ["Good night"]
  wait(1190ms)
  expect pad_of(tab) == ["Good night"]
  wait(20ms)
  expect pad_of(tab) == ["Play again"]
}

test "on a phone, the pad says what a press would do in practice, and the stamp card has none" {
  tab = open_page(:tiny)
  tab.resize(390, 800)
  tab.click("Practice")
  expect tab.count(css(".pad")) == 0
  tab.click("the cook, round 1")
  expect pad_of(tab) == ["Try"]
  tab.press("space")
  expect pad_of(tab) == ["Hold to bend"]
  tab.press("p")
  expect pad_of(tab) == ["Go on"]
  tab.press("p")

  // The verdict shows at once, and has been counted a second later.
  tab.key_down("space")
  for time in [4100ms, 2s] {
    wait(time)
    expect pad_of(tab) == ["Try again"]
  }

  tab.key_up("space")
  tab.click("Show me")
  expect pad_of(tab) == ["Watch him"]
  tab.press("p")
  expect pad_of(tab) == ["Watch him"] and tab.is_visible("Resume")
}
