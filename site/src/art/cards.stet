// What's written over the scene before a night or a try, during a pause and at the end.
import ../rules/game { Game }
import ../rules/practice { Lesson, is_clean_try }
import ../rules/spills { Spills }
import ./font { announce, text_width, write }
import ./motion { wave }
import ./picture { Color, Picture, pixel }

const row_height = 9
const letters_per_row = 30

pub fn draw_title(edit picture: Picture, clock: Int) {
  announce(edit picture, "THE VERY POLITE", 0, 9, :cream, scale: 2)
  for i, letter in ["K", "A", "P", "P", "A"] {
    (x, y) = (35 * i - 85, 29 + pixel(1.5 * wave(clock + 20 * (5 - i), 160)))
    draw_title_letter(edit picture, letter, x, y)
  }

  draw_prompt(edit picture, "PRESS SPACE OR TAP TO BEGIN")
}

// The letter is stamped several times over, to make it bold and give it a shadow and a lit edge.
fn draw_title_letter(edit picture: Picture, letter: Str, x: Int, y: Int) {
  for (down, color) in [(4, Color.indigo), (0, Color.cream), (1, Color.green), (2, Color.green)] {
    for across in [0, 4] { write(edit picture, letter, x + across, y + down, color, 5) }
  }
}

pub fn draw_pause(edit picture: Picture, is_mid_press: Bool) {
  draw_card(edit picture, 34, 38)
  write_centered(edit picture, "PAUSED", 46, 2)
  draw_prompt(
    edit picture,
    if is_mid_press { "PRESS AND HOLD TO GO ON" } else { "PRESS SPACE OR TAP TO GO ON" },
  )
}

pub fn draw_ending(edit picture: Picture, game: Game, best_applause: Int) {
  ribbon_top = 80 + height_of(game.spills)
  draw_card(edit picture, 4, ribbon_top + 17)
  write_centered(edit picture, "THE DISH IS DRY", 12, 2)
  tally = [
    ("BOWS RETURNED", Int(game.night.bows_returned)),
    ("GOLDFISH", Int(game.gifts.goldfish)),
    ("PETALS", Int(game.gifts.petals)),
    ("APPLAUSE", game.score.applause),
    ("BEST NIGHT", best_applause),
  ]

  for row, (label, count) in tally {
    draw_tally_row(edit picture, label, count, 32 + row_height * row)
  }

  draw_spills(edit picture, game.spills, 80)
  picture.box(-92, ribbon_top, 184, 15, :gold)
  write_centered(edit picture, reputation(game.night.bows_returned), ribbon_top + 4, 1)
}

pub fn draw_lesson(edit picture: Picture, lesson: Lesson) {
  draw_short_card(edit picture, lesson.guest.title.upper_ascii(), "AS IN ROUND {lesson.round}")
  draw_prompt(edit picture, "PRESS SPACE OR TAP TO TRY")
}

pub fn draw_verdict(edit picture: Picture, game: Game, has_earned_stamp: Bool) {
  if is_clean_try(game.night) {
    praise = if has_earned_stamp { "THE STAMP IS YOURS!" } else { "NOT A DROP WAS LOST" }
    draw_short_card(edit picture, "A CLEAN TRY!", praise)
  } else {
    draw_card(edit picture, 34, 35 + height_of(game.spills))
    heading = if game.night.water.is_dry() { "THE DISH IS DRY" } else { "NOT QUITE" }
    write_centered(edit picture, heading, 44, 2)
    draw_spills(edit picture, game.spills, 64)
  }

  draw_prompt(edit picture, "PRESS SPACE OR TAP TO TRY AGAIN")
}

fn draw_short_card(edit picture: Picture, heading: Str, words: Str) {
  draw_card(edit picture, 34, 46)
  write_centered(edit picture, heading, 44, 2)
  write_centered(edit picture, words, 64, 1)
}

fn height_of(spills: Spills) -> Int {
  row_height * (2 + spills.tally().size + advice_rows(spills).size)
}

// The drops lost for each reason, and then the advice.
fn draw_spills(edit picture: Picture, spills: Spills, top: Int) {
  for x in [-92, 36] { picture.box(x, top + 3, 56, 1, :red) }
  write_centered(edit picture, "DROPS LOST", top, 1, color: :red)
  var y = top + row_height + 2
  for (reason, drops) in spills.tally() {
    draw_tally_row(edit picture, reason.label.upper_ascii(), drops, y)
    y += row_height
  }

  for words in advice_rows(spills) {
    write_centered(edit picture, words, y + 4, 1, color: :indigo)
    y += row_height
  }
}

fn advice_rows(spills: Spills) -> List<Text> {
  reason = spills.costliest() else return []
  wrapped(reason.advice.upper_ascii())
}

fn wrapped(sentence: Str) -> List<Text> {
  var rows = List<Text>()
  for word in sentence.words() {
    if rows.last() is some(row) and row.size + 1 + word.size <= letters_per_row {
      rows[rows.size - 1].add(" {word}")
    } else {
      rows.push(word)
    }
  }

  rows
}

table reputation(bows_returned: Size) -> Str {
  0..=2   => "A RATHER PARCHED KAPPA"
  3..=8   => "A KAPPA WHO MEANS WELL"
  9..=17  => "A POLITE KAPPA"
  18..=35 => "A VERY POLITE KAPPA"
  36..=62 => "THE PRIDE OF THE RIVER"
  else    => "A LEGEND OF GOOD MANNERS"
}

// This takes the scoreboard's place.
pub fn draw_prompt(edit picture: Picture, words: Str) {
  picture.box(picture.left(), 252, picture.width, 18, :ink)
  announce(edit picture, words, 0, 257, :gold)
}

fn draw_tally_row(edit picture: Picture, label: Str, count: Int, y: Int) {
  write_centered(edit picture, label + "{count}".pad_start(24 - label.size), y, 1)
}

fn draw_card(edit picture: Picture, top: Int, tall: Int) {
  picture.box(-101, top - 1, 202, tall + 2, :ink)
  picture.box(-100, top, 200, tall, :red)
  picture.box(-97, top + 3, 194, tall - 6, :cream)
}

fn write_centered(edit picture: Picture, words: Str, y: Int, scale: Int, color: Color = :ink) {
  write(edit picture, words, -text_width(words, scale) / 2, y, color, scale)
}
