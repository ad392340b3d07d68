// The crowd's applause.
import ./events { Event, is_pleased }

pub const bows_per_multiplier = 3
pub const top_multiplier = 5
pub const goldfish_worth = 100

pub data Score {
  applause: Int = 0,
  // The clean bows that he has returned since he last spilled a drop or kept a guest waiting.
  streak: Size = 0,
  // He has lost no drop since the first lamp of the latest signal.
  is_bow_clean: Bool = true,
  latest_award: Int = 0,
}

pub fn Score.multiplier(self) -> Int { min(1 + @streak / bows_per_multiplier, top_multiplier) }

pub fn Score.note(edit self, event: Event) {
  claim @applause >= old @applause

  match event {
    :beat(0) => @is_bow_clean = true
    :pleased(guest) => {
      @latest_award = guest.worth * @multiplier()
      @applause += @latest_award
      if @is_bow_clean { @streak += 1 }
    }
    :got_goldfish => @applause += goldfish_worth
    :spilled => {
      @streak = 0
      @is_bow_clean = false
    }
    :slighted => @streak = 0
    else => {}
  }
}

// What one tick's events do to the streak.
pub spec fn Score.follows(self, before: Score, events: [Event]) -> Bool {
  is_clean = (before.is_bow_clean or events.has(:beat(0))) and not events.has(:spilled)
  is_reset = events.has(:spilled) or events.has(:slighted)
  clean_bows = if is_clean { events.count(is_pleased) } else { 0 }
  @is_bow_clean == is_clean and @streak == (if is_reset { 0 } else { before.streak + clean_bows })
}

// No tick has two events whose order would matter to the streak. A guest who's pleased is neither
// giving up nor lighting a first lamp, and nothing is spilled on a first lamp's tick.
pub spec fn fit_in_one_tick(events: [Event]) -> Bool {
  (events.count(is_pleased) == 0 or not (events.has(:slighted) or events.has(:beat(0))))
    and not (events.has(:beat(0)) and events.has(:spilled))
}
