// The crowd's applause.
import ./events { Event, is_pleased }

pub const bows_per_multiplier = 3
pub const top_multiplier = 5
pub const goldfish_worth = 100

pub data Score {
  applause: Int = 0,
  // The clean bows that he has returned since he last spilled a drop or kept a guest waiting.
  streak: Size = 0,
  // He has lost no drop since the first lamp of the latest signal.
  is_bow_clean: Bool = true,
  latest_award: Int = 0,
}

pub fn Score.multiplier(self) -> Int { min(1 + @streak / bows_per_multiplier, top_multiplier) }

pub fn Score.note(edit self, event: Event) {
  claim @applause >= old @applause

  match event {
    :beat(0) => @is_bow_clean = true
    :pleased(guest) => {
      @latest_award = guest.worth * @multiplier()
      @applause += @latest_award
      if @is_bow_clean { @streak += 1 }
    }
    :got_goldfish => @applause += goldfish_worth
    :spilled => {
      @streak = 0
      @is_bow_clean = false
    }
    :slighted => @streak = 0
    else => {}
  }
}

// What one tick's events do to the streak. On a first lamp's tick, nothing else bears on it.
pub spec fn Score.follows(self, before: Score, events: [Event]) -> Bool {
  is_reset = events.has(:spilled) or events.has(:slighted)
  bows = events.count(is_pleased)
  if events.has(:beat(0)) {
    is_reset or bows > 0 or (@is_bow_clean and @streak == before.streak)
  } else {
    @is_bow_clean == (before.is_bow_clean and not events.has(:spilled))
      and if not is_reset {
        @streak == before.streak + (if @is_bow_clean { bows } else { 0 })
      } else {
        @streak <= (if @is_bow_clean { bows } else { 0 })
      }
  }
}
