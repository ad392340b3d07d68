// The most applause that any night has earned, finished or not.

// A night may save several times, so a record that equals its applause may be its own. `is_tied`
// says that another night has earned as much.
pub data Record { applause: Int, is_tied: Bool }

// Takes in a night's applause, and returns whether that beats every other night's. `earlier` is
// what the same night saved last.
pub fn Record.enter(edit self, applause: Int, earlier: Int?) -> Bool {
  claim @applause == max(old @applause, applause)

  if applause > @applause {
    self = Record { applause, is_tied: false }
  } else if applause == @applause and earlier != applause {
    @is_tied = true
  }

  applause == @applause and not @is_tied
}

// `nights` has what each night has saved last, by any number that tells them apart. A browser with
// no record begins with a tie at 0.
spec fn Record.sums_up(self, nights: Map<Int, Int>) -> Bool {
  holders = nights.values().count(applause => applause == @applause)
  (every _, applause in nights { applause <= @applause })
    and (@applause == 0 or holders >= 1)
    and @applause >= 0
    and @is_tied == (@applause == 0 or holders >= 2)
}

// However the saves of several nights are interleaved, the record is the best of them, and a night
// is called the best just when it beats all the others. The page never calls this.
pub fn save_among(
  edit record: Record,
  edit nights: Map<Int, Int>,
  night: Int,
  applause: Int,
) -> Bool {
  proved require record.sums_up(nights) and applause >= (nights.get(night) else 0)
  claim record.sums_up(nights) and nights.get(night) == applause
  claim result
    == (applause > 0 and every other, earned in nights { other == night or earned < applause })

  is_best = record.enter(applause, nights.get(night))
  nights[night] = applause
  is_best
}
