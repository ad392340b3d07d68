// The tags that say why he's spilling. They're stacked above the guest's bubble, where no cue or
// water goes.
import ../rules/game { Game }
import ../rules/toss { ticks_per_second }
import ./font { text_width, write }
import ./picture { Color, Picture }

// One reason can follow another at once, so each stays for this long after its latest drop.
const reading_time = 2 * ticks_per_second

pub const tag_x = 63

pub fn draw_reasons(edit picture: Picture, game: Game) {
  recent = game.spills.losses.filter(loss => game.night.now - loss.at < reading_time)
  var top = 92
  for reason in Set.of(recent.map(loss => loss.reason)) {
    draw_tag(edit picture, reason.label.upper_ascii(), top, :pink)
    top -= 13
  }
}

pub fn draw_tag(edit picture: Picture, words: Str, top: Int, paper: Color) {
  picture.box(tag_x - 43, top - 1, 87, 13, :ink)
  picture.box(tag_x - 42, top, 85, 11, paper)
  write(edit picture, words, tag_x - text_width(words) / 2, top + 2, :ink)
}
