// What the page does with presses while it draws nothing.
import test_tabs { BrowserTab, wait }
import ../art/reading { lamp_places }
import ../screen { Frames }
import ./frames { ChosenFrames, Move, Stall, freeze, is_toss_high, next_frame, show_frames }
import ./moves { Grip }
import ./tabs {
  at_rest, begin_night, begin_practice, caption_of, color_at, dipping, open_page, scene_of,
  under_a_toss,
}

with test_tabs

// After a delay, a grip goes down or comes up. With none, P is pressed.
type Fidgets = List<(FidgetDelay, Grip?)> where 1 <= it.size <= 8
type FidgetDelay = Int where 1 <= it <= 900

// It ends with nothing held, and the game not paused.
fn stall_with(fidgets: Fidgets, is_heard_late: Bool) -> Stall {
  var moves = List<(Int, Move)>(), down = Set<Grip>(), time = 0
  for (delay, choice) in fidgets {
    time += delay
    if choice is some(grip) {
      moves.push((time, if down.has(grip) { :up(grip) } else { :down(grip) }))
      if down.has(grip) { down.swap_remove(grip) } else { down.add(grip) }
    } else {
      moves.push((time, :pause))
    }
  }

  for grip in down { moves.push((time, :up(grip))) }
  if moves.count(it => it.1 == :pause) % 2 == 1 { moves.push((time, :pause)) }
  Stall { length: max(time + 50, 710), is_heard_late, moves }
}

fn lamps_lit(tab: BrowserTab) -> Int { lamp_places.count(((x, y)) => color_at(tab, x, y) == :red) }

// The cook's lamps in round 7, by the milliseconds played. A tick more or less would change them.
const cooks_lamps = [
  (600, 0), (1200, 0), (1310, 0), (1320, 1), (1845, 1), (1855, 2), (2380, 2), (2390, 3), (2910, 3),
]

type SignalMoment = Int where 0 <= it < 8

test "whatever is pressed in a stall, the signal goes on from just where it was" (
  moment: SignalMoment,
  fidgets: Fidgets,
  is_heard_late: Bool,
) with Frames = ChosenFrames {} {
  set_time_limit(120s)
  tab = begin_practice("the cook, round 7")
  tab.resize(400, 500)
  tab.press("space")
  var played = 0
  for i, (time, lamps) in cooks_lamps[..moment + 2] {
    next_frame(time - played)
    played = time
    if i < moment { continue }
    if i == moment { freeze(tab, stall_with(fidgets, is_heard_late)) }

    expect scene_of(tab) == at_rest and tab.is_enabled("Pause")
    expect lamps_lit(tab) == lamps
  }
}

test "a tap that's heard before a stall can be told from a hitch is taken back"
    with Frames = ChosenFrames {} {
  tab = begin_night()
  freeze(tab, stall_with([(1, Grip.finger)], false))
  expect scene_of(tab) == at_rest
}

test "a press that outlasts a stall counts from when the page moves again"
    with Frames = ChosenFrames {} {
  set_time_limit(120s)
  (into_stall, is_heard_late, length) = (each(100, 1500), each(false, true), each(280ms, 286ms))
  tab = begin_night(:tiny)
  freeze(tab, Stall { length: 2000, is_heard_late, moves: [(into_stall, :down(:space))] })

  expect scene_of(tab) == dipping
  wait(length)
  tab.key_up("space")
  expect is_toss_high(tab) == (length > 283ms)
}

test "a release in a stall gives its own toss, though another key is pressed across it"
    with Frames = ChosenFrames {} {
  set_time_limit(120s)
  (is_heard_late, rest_of_dip) = (each(false, true), each(20, 26))
  tab = begin_night(:tiny)
  tab.key_down("space")
  next_frame(260)
  freeze(tab, Stall {
    length: 2000,
    is_heard_late,
    moves: [(10, :down(:arrow)), (rest_of_dip, :up(:space)), (1000, :up(:arrow))],
  })

  expect is_toss_high(tab) == (rest_of_dip == 26)
}

test "the rest of a stall isn't played after a release, however little is left"
    with Frames = ChosenFrames {} {
  tab = begin_practice("the cook, round 7")
  tab.resize(400, 500)
  tab.press("space")
  show_frames(1500)
  tab.key_down("space")
  next_frame(50)
  freeze(tab, Stall { length: 750, is_heard_late: each(false, true), moves: [(100, :up(:space))] })

  next_frame(50)
  expect scene_of(tab) == under_a_toss and lamps_lit(tab) == 1
}

test "in a stall, P still pauses, and only a press that outlasts it ends the pause"
    with Frames = ChosenFrames {} {
  set_time_limit(120s)
  (is_heard_late, lets_go) = (each(false, true), each(false, true))
  moves: List<(Int, Move)> = [(100, :pause), (200, :down(:space)), (300, :up(:space))]
  tab = begin_night(:tiny)
  freeze(tab, Stall { length: 1000, is_heard_late, moves: moves[..if lets_go { 3 } else { 2 }] })

  expect tab.is_visible("Resume") == lets_go and scene_of(tab) == at_rest
}

test "a press in a stall still begins a night, and the next one does nothing"
    with Frames = ChosenFrames {} {
  tab = open_page(:tiny)
  freeze(tab, Stall {
    length: 2000,
    is_heard_late: each(false, true),
    moves: [(500, :down(:space)), (600, :up(:space)), (1100, :down(:space)), (1200, :up(:space))],
  })

  expect tab.is_enabled("Pause") and scene_of(tab) == at_rest
}

test "a night that runs dry just before a release in a stall still ends"
    with Frames = ChosenFrames {} {
  tab = begin_night(:tiny)
  tab.key_down("space")
  show_frames(3500)
  freeze(tab, Stall {
    length: 2500,
    is_heard_late: each(false, true),
    moves: [(100, :down(:arrow)), (500, :up(:space)), (2000, :up(:arrow))],
  })

  expect caption_of(tab).starts_with("He returned 0 bows")
}

// Gives ten frames a second until Show me ends, and returns how long that took.
fn watch_to_the_end(tab: BrowserTab) -> Int {
  for time in 0..10_000 by 100 {
    expect scene_of(tab).ends_with(" 0 on the ground.")
    if caption_of(tab) == "Practice: Press to try the cook in round 7." { return time }
    next_frame(100)
  }

  panic("Show me didn't end")
}

test "Show me waits for a stall, and ignores what's pressed in it" with Frames = ChosenFrames {} {
  set_time_limit(120s)
  tab = begin_practice("the cook, round 7")
  tab.click("Show me")
  usual_length = watch_to_the_end(tab)

  tab.click("Show me")
  for _ in 0..2 { next_frame(600) }
  freeze(tab, Stall {
    length: 2000,
    is_heard_late: each(false, true),
    moves: [(300, :down(:space)), (380, :up(:space)), (1300, :down(:space))],
  })

  for _ in 0..2 { next_frame(400) }
  tab.key_up("space")
  expect 4000 + watch_to_the_end(tab) == usual_length + 2000
}
