// This also shows that a browser with no record meets the conditions of `save_among`.
test "three nights save by turns" {
  var record = Record { applause: 0, is_tied: true }, nights = Map<Int, Int>()
  for (night, applause, is_best, best) in [
    (1, 0, false, 0),
    (1, 10, true, 10),
    (1, 10, true, 10),
    (2, 10, false, 10),
    (1, 10, false, 10),
    (2, 30, true, 30),
    (3, 10, false, 30),
    (2, 30, true, 30),
    (1, 30, false, 30),
    (2, 30, false, 30),
  ] {
    expect save_among(edit record, edit nights, night, applause) == is_best
    expect record.applause == best
  }
}
