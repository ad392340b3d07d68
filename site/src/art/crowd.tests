import ../rules/playing { model_game }
import ./reading { Area, sketch }

fn crowd_in(night: Night, area: Area) -> List<Text> {
  var picture = Picture(480)
  draw_crowd(edit picture, night, 0)
  sketch(picture, area)
}

test "the guest in front of him is the one whose turn it is" {
  (number, guest) = each((1, Guest.cook), (7, Guest.mayor), (9, Guest.grandmother))
  in_front = Area { x: 20, y: 140, across: 80, down: 105 }
  var portrait = Picture(480)
  draw_guest(edit portrait, guest, Stance { x: 60.0 })
  expect crowd_in(model_game(number, :signaling).night, in_front) == sketch(portrait, in_front)
}

test "a guest who is owed a deeper bow makes one" {
  leans = [0, 1, 2, 5, 6, 7].map(
    number => greeting_stance(Visit { number, stage: :bowing, stage_age: 8 }).lean
  )
  for i in 1..leans.size { expect 0.0 < leans[i - 1] < leans[i] }
}
