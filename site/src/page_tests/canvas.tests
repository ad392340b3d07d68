// What the canvas shows.
import test_tabs { BrowserTab, css, wait }
import ../art/drops { flight_position }
import ../art/font { text_width, write }
import ../art/picture { Color, Picture, pixel }
import ../rules/night { Night }
import ../rules/playing { hold, rest }
import ./moves { hold_space }
import ./tabs { begin_night, begin_practice, color_at, dry, open_page, scene_of }

with test_tabs

fn dish_deck_and_card(tab: BrowserTab) -> List<Color> {
  [color_at(tab, -54, 171), color_at(tab, -24, 248), color_at(tab, -70, 130)]
}

fn sign_card_and_tag(tab: BrowserTab) -> List<Color> {
  [color_at(tab, 25, 7), color_at(tab, -98, 40), color_at(tab, 25, 102)]
}

fn is_painted(tab: BrowserTab) -> Bool {
  box = tab.bounding_box(css("canvas"))
  tab.color_at(css("canvas"), box.width / 2.0, box.height / 2.0).a == 255
}

fn try_window_sizes(tab: BrowserTab) {
  for (across, down) in [(320, 320), (390, 800), (800, 390), (2000, 500), (1280, 800)] {
    tab.resize(across, down)
    wait(500ms)
  }
}

test "the canvas shows the water leave the dish for the deck, and then the tally" {
  tab = begin_night()
  wait(100ms)
  expect dish_deck_and_card(tab) == [:water, :indigo, :indigo]
  hold_space(tab, 380ms)
  wait(1s)
  expect dish_deck_and_card(tab) == [:cream, :indigo, :indigo]
  hold_space(tab, 4s)
  expect dish_deck_and_card(tab)[1..] == [:water, :gold]
}

test "on the canvas, a drop's glint changes with each burst while it's in the air" {
  tab = begin_night()
  hold_space(tab, 350ms)
  var night = Night()
  hold(edit night, 22)
  rest(edit night, 1)

  // The first three shells burst 0.7, 1.7 and 2.8 seconds after the page opens.
  for (pause, color) in [(500, Color.gold), (1000, Color.pink), (1000, Color.green)] {
    wait(Duration.from_ms(pause))
    rest(edit night, pause * 60 / 1000)

    // Nothing is drawn over the last drop, and its glint is in its middle.
    (x, y) = flight_position(night.water.tossed[59], night.now)
    expect color_at(tab, pixel(x), pixel(y)) == color
  }
}

test "the canvas has the practice sign throughout, and a card only between tries" {
  tab = begin_practice("the cook, round 1")
  tab.resize(400, 500)
  wait(1s)
  expect sign_card_and_tag(tab) == [:green, :red, :indigo]
  tab.press("space")
  tab.key_down("space")
  wait(1s)
  expect sign_card_and_tag(tab) == [:green, :ink, :pink]
  wait(4s)
  expect sign_card_and_tag(tab) == [:green, :red, :cream]
}

test "the picture doesn't go blank when the window is made narrower" {
  tab = begin_night()
  wait(100ms)
  expect is_painted(tab)
  always(
    () => is_painted(tab),
    () => {
      tab.resize(1000, 800)
      wait(100ms)
    },
  )
}

test "no frame is blank on any screen, as the window grows, shrinks or turns" {
  set_time_limit(120s)
  tab = open_page()
  tab.set_frame_rate(2)
  wait(1s)
  expect is_painted(tab)
  always(
    () => is_painted(tab),
    () => {
      try_window_sizes(tab)
      for key in ["space", "p"] {
        tab.press(key)
        try_window_sizes(tab)
      }

      tab.press("p")
      hold_space(tab, 4s)
      try_window_sizes(tab)
    },
  )

  expect scene_of(tab) == dry
}

// Whether just these words are written across the middle of the canvas, from this row down.
fn says(tab: BrowserTab, words: Str, top: Int, color: Color, scale: Int = 1) -> Bool {
  (width, left) = (text_width(words, scale), -text_width(words, scale) / 2)
  var sample = Picture(216)
  write(edit sample, words, left, top, :cream, scale)
  every row in 0..7 {
    every column in -4..width / scale + 4 {
      (x, y) = (left + scale * column, top + scale * row)
      (color_at(tab, x, y) == color) == (sample.at(x, y) == :cream)
    }
  }
}

test "a pause's card says how to go on, with or without a press to carry on" {
  set_time_limit(120s)
  (is_held, prompt) =
    each((false, "PRESS SPACE OR TAP TO GO ON"), (true, "PRESS AND HOLD TO GO ON"))
  tab = begin_night()
  if is_held { tab.key_down("space") }
  tab.press("p")
  wait(100ms)
  expect says(tab, "PAUSED", 46, :ink, scale: 2) and says(tab, prompt, 257, :gold)
}
