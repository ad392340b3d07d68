import ../rules/gifts { Gifts }
import ../rules/playing { model_game, play, played_try }
import ../rules/practice { Lesson }
import ./drops { draw_pool }
import ./picture { Color }
import ./reading { Area, sketch, spots }

const dish = Area { x: -73, y: 163, across: 38, down: 14 }
const above_lanterns = Area { x: -108, y: 0, across: 108, down: 70 }
const beside_child = Area { x: 20, y: 180, across: 40, down: 60 }

// Whether the color shows beside the child, above the lanterns and in the dish.
fn places_of(game: Game, color: Color) -> List<Bool> {
  var picture = Picture(216)
  draw_balloons(edit picture, game, game.night.now)
  draw_keepsakes(edit picture, game, game.night.now)
  [beside_child, above_lanterns, dish].map(area => not spots(picture, area, color).is_empty())
}

// Only a goldfish has any gold in it.
test "a goldfish goes from the child to the sky, and from there to the dish" {
  expect places_of(model_game(0, :signaling), :gold) == [true, false, false]
  expect places_of(model_game(7, :signaling), :gold) == [false, true, false]
  expect places_of(model_game(9, :signaling), :gold) == [false, false, true]
}

test "petals float in the dish after a high toss" {
  var game = Game {}
  play(edit game, true, 20)
  expect places_of(game, :pink) == [false, false, false]
  play(edit game, false, 230)
  expect places_of(game, :pink) == [false, false, true]
}

test "a goldfish swims from one side of the dish to the other" {
  game = model_game(9, :signaling)
  places = [0, 126].map(clock => {
    var picture = Picture(216)
    draw_keepsakes(edit picture, game, clock)
    spots(picture, dish, :gold)[0].0
  })

  expect places[1] < kappa_x - 5 and places[0] > kappa_x + 5
}

test "a goldfish is in the picture from then on, through tosses, apologies and the night's end" {
  var game = model_game(9, :signaling)
  play(edit game, true, 20)
  while not game.night.is_over() {
    play(edit game, false, 25)
    var picture = Picture(216)
    draw_keepsakes(edit picture, game, game.night.now)
    expect picture.pixels.has(:gold)
  }
}

fn dish_with(goldfish: Size, clock: Int) -> Picture {
  game = Game { gifts: Gifts { goldfish } }
  var picture = Picture(216)
  draw_pool(edit picture, game.night)
  draw_keepsakes(edit picture, game, clock)
  picture
}

test "a sixth goldfish joins the other five" {
  expect sketch(dish_with(6, 0), dish) != sketch(dish_with(5, 0), dish)
}

fn eyes_in_dish(goldfish: Size, clock: Int) -> Int {
  var picture = Picture(216)
  picture.box(dish.x, dish.y, dish.across, dish.down, :water)
  draw_keepsakes(edit picture, Game { gifts: Gifts { goldfish } }, clock)
  spots(picture, dish, :ink).size
}

// A lap takes about 250 ticks, and one fish may hide another's eye as they pass.
test "seven rounds' goldfish can be counted by their eyes, for most of a lap" {
  goldfish: Size = each(0..=7)
  counts = List.filled_by(25, moment => eyes_in_dish(goldfish, 10 * moment))
  expect counts.count(eyes => eyes == goldfish) > 12
}

test "the water shows, however many goldfish there are" (goldfish: u8, clock: u8) {
  expect spots(dish_with(goldfish, clock), dish, :water).size > 40
}

test "in a try, the child has her goldfish, and the mayor's petals are still afloat at the end" {
  expect places_of(Lesson { guest: :child, round: 3 }.new_try(), :gold) == [true, false, false]
  ended = played_try(Lesson { guest: :mayor, round: 7 }, [48, 24, 12, 162])
  expect places_of(ended, :gold) == [false, false, false]
  expect places_of(ended, :pink) == [false, false, true]
}
