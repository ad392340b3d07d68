// What's written over the scene before a night, during a pause and at the end.
import ../rules/game { Game }
import ./font { announce, text_width, write }
import ./motion { wave }
import ./picture { Color, Picture, pixel }

pub fn draw_title(edit picture: Picture, clock: Int) {
  announce(edit picture, "THE VERY POLITE", 0, 9, :cream, scale: 2)
  for i, letter in ["K", "A", "P", "P", "A"] {
    (x, y) = (35 * i - 85, 29 + pixel(1.5 * wave(clock + 20 * (5 - i), 160)))
    draw_title_letter(edit picture, letter, x, y)
  }

  draw_prompt(edit picture, "PRESS SPACE OR TAP TO BEGIN")
}

// The letter is stamped several times over, to make it bold and give it a shadow and a lit edge.
fn draw_title_letter(edit picture: Picture, letter: Str, x: Int, y: Int) {
  for (down, color) in [(4, Color.indigo), (0, Color.cream), (1, Color.green), (2, Color.green)] {
    for across in [0, 4] { write(edit picture, letter, x + across, y + down, color, 5) }
  }
}

pub fn draw_pause(edit picture: Picture, is_mid_press: Bool) {
  draw_card(edit picture, 34, 38)
  write_centered(edit picture, "PAUSED", 46, 2)
  draw_prompt(
    edit picture,
    if is_mid_press { "PRESS AND HOLD TO GO ON" } else { "PRESS SPACE OR TAP TO GO ON" },
  )
}

pub fn draw_ending(edit picture: Picture, game: Game, best_applause: Int) {
  draw_card(edit picture, 14, 126)
  write_centered(edit picture, "THE DISH IS DRY", 24, 2)
  tally = [
    ("BOWS RETURNED", Int(game.night.bows_returned)),
    ("GOLDFISH", Int(game.gifts.goldfish)),
    ("PETALS", Int(game.gifts.petals)),
    ("APPLAUSE", game.score.applause),
    ("BEST NIGHT", best_applause),
  ]

  for row, (label, count) in tally { draw_tally_row(edit picture, label, count, 48 + 13 * row) }
  picture.box(-92, 118, 184, 15, :gold)
  write_centered(edit picture, reputation(game.night.bows_returned), 122, 1)
}

table reputation(bows_returned: Size) -> Str {
  0..=2   => "A RATHER PARCHED KAPPA"
  3..=8   => "A KAPPA WHO MEANS WELL"
  9..=17  => "A POLITE KAPPA"
  18..=35 => "A VERY POLITE KAPPA"
  36..=62 => "THE PRIDE OF THE RIVER"
  else    => "A LEGEND OF GOOD MANNERS"
}

// This takes the scoreboard's place.
pub fn draw_prompt(edit picture: Picture, words: Str) {
  picture.box(picture.left(), 252, picture.width, 18, :ink)
  announce(edit picture, words, 0, 257, :gold)
}

fn draw_tally_row(edit picture: Picture, label: Str, count: Int, y: Int) {
  write_centered(edit picture, label + "{count}".pad_start(24 - label.size), y, 1)
}

fn draw_card(edit picture: Picture, top: Int, tall: Int) {
  picture.box(-101, top - 1, 202, tall + 2, :ink)
  picture.box(-100, top, 200, tall, :red)
  picture.box(-97, top + 3, 194, tall - 6, :cream)
}

fn write_centered(edit picture: Picture, words: Str, y: Int, scale: Int) {
  write(edit picture, words, -text_width(words, scale) / 2, y, :ink, scale)
}
