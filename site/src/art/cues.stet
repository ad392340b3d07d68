// The signs that tell the player what's wanted: the guest's bubble, and the marks to aim a toss by.
import ../rules/game { Game }
import ../rules/guests { Guest, beats_per_signal }
import ../rules/night { Night }
import ../rules/toss { toss_for }
import ../rules/visit { Visit }
import ./crowd { guest_x }
import ./drops { peak_of }
import ./font { announce, text_width, write }
import ./kappa_figure { kappa_x }
import ./picture { Color, Picture }
import ./shapes { Pose, draw, oval, polygon, rod }

const bubble_top = 108
const meter_width = 48

// He's told to rise when the water is this many ticks from the dish.
const rise_warning = 20

table request_of(guest: Guest, is_repeat: Bool) -> Str {
  _                  | true => "AGAIN!"
  :child             | _    => "NOD"
  :monk or :wrestler | _    => "DEEP BOW"
  :mayor             | _    => "GRAND BOW"
  _                  | _    => "BOW"
}

table praise_from(guest: Guest) -> Str {
  :child       => "HEE HEE!"
  :cook        => "WELL DONE!"
  :dancer      => "GRACEFUL!"
  :grandmother => "GOOD BOY!"
  :fox         => "KON KON!"
  :monk        => "SERENE!"
  :wrestler    => "DOSUKOI!"
  :mayor       => "SPLENDID!"
}

pub fn draw_cues(edit picture: Picture, game: Game) {
  visit = game.night.visit
  match visit.stage {
    :signaling => draw_signal(edit picture, visit)
    :bowing => draw_wait(edit picture, visit)
    :pleased => {
      draw_bubble(edit picture, praise_from(visit.guest()), :gold)
      reward = if game.night.is_try { "THANKS!" } else { "+{game.score.latest_award}" }
      write_in_bubble(edit picture, reward, 16)
    }
    :slighted => {
      draw_bubble(edit picture, "OH DEAR!", :pink)
      write_in_bubble(edit picture, "TOO LATE", 16)
    }
    :arriving | :turning_back | :apology | :done => {}
  }

  draw_aim(edit picture, game.night)
  if outcry(game.night) is some(word) {
    announce(edit picture, word, kappa_x, 144, :gold, scale: 2)
  }
}

fn outcry(night: Night) -> Str? {
  if night.visit.stage == :apology { return "SORRY!" }
  is_at_risk = night.water.in_dish > 0
    or night.water.tossed.any(drop => drop.lands_at - night.now <= rise_warning)
  is_done = night.visit.stage is :pleased | :slighted
  if night.kappa.is_tipped() and (is_at_risk or is_done) { "RISE!" } else { none }
}

// A lamp lights on each beat, and the bow comes on the beat after the last.
fn draw_signal(edit picture: Picture, visit: Visit) {
  draw_bubble(edit picture, request_of(visit.guest(), visit.is_second_bow()), :cream)
  for beat in 0..beats_per_signal {
    lit_for = visit.stage_age - beat * visit.bow().beat
    radius = if 0 <= lit_for < 6 { 5.0 } else { 3.5 }
    lamp = oval(0, 0, radius, radius, if lit_for >= 0 { :red } else { :cream }).inked()
    draw(edit picture, [lamp], Pose { x: F64(guest_x + 14 * (beat - 1)), y: F64(bubble_top + 20) })
  }
}

// The meter fills with green as he answers, and until then its red drains with the guest's
// patience.
fn draw_wait(edit picture: Picture, visit: Visit) {
  draw_bubble(edit picture, request_of(visit.guest(), visit.is_second_bow()), :cream)
  bow = visit.bow()
  (x, y) = (guest_x - meter_width / 2, bubble_top + 16)
  picture.box(x - 1, y - 1, meter_width + 2, 9, :ink)
  if visit.answered_for > 0 {
    picture.box(x, y, meter_width * visit.answered_for / bow.hold, 7, :green)
  } else {
    picture.box(x, y, meter_width * (bow.patience - visit.stage_age) / bow.patience, 7, :red)
  }
}

fn draw_bubble(edit picture: Picture, words: Str, paper: Color) {
  tail = polygon([(-8, 26), (4, 26), (0, 35)], paper)
  bubble = [tail.inked(), rod((-23, 14), (23, 14), 14, paper).inked(), tail]
  draw(edit picture, bubble, Pose { x: F64(guest_x), y: F64(bubble_top) })
  write_in_bubble(edit picture, words, 5)
}

fn write_in_bubble(edit picture: Picture, words: Str, y: Int) {
  write(edit picture, words, guest_x - text_width(words) / 2, bubble_top + y, :ink)
}

// Arrows mark how high this bow's toss has to go, and a dotted line climbs toward them as he dips.
fn draw_aim(edit picture: Picture, night: Night) {
  if night.water.in_dish == 0 or night.visit.stage == :apology { return }
  is_wanted = night.visit.stage is :signaling | :bowing and night.visit.guest() != :child
  needed = night.visit.bow().toss_needed()
  coming = toss_for(night.kappa.press)
  is_enough = is_wanted and (coming?.power else 0) >= needed.power
  color: Color = if night.kappa.is_tipped() { :red } else if is_enough { :green } else { :cream }

  if coming is some(toss) {
    for y in peak_of(toss)..164 by 6 { picture.box(kappa_x - 1, y, 2, 3, color) }
    picture.box(kappa_x - 6, peak_of(toss) - 1, 12, 2, color)
  }

  if is_wanted { draw_arrows(edit picture, peak_of(needed), color) }
}

fn draw_arrows(edit picture: Picture, y: Int, color: Color) {
  arrow = [polygon([(-20, -6), (-10, 0), (-20, 6)], color).inked()]
  for facing in [1.0, -1.0] {
    draw(edit picture, arrow, Pose { x: F64(kappa_x), y: F64(y), facing })
  }
}
