// One guest's turn in front of the kappa.
import ./guests { Bow, Guest, bow_of, guest_at, round_of }

pub const walk_time = 80
pub const pause_time = 45

// This is long enough for a full bow that pours out a fifth of a full dish.
pub const apology_time = 60

pub type Stage =
  | arriving
  | signaling
  | bowing
  | pleased
  // The bow went unanswered. Once he's upright with the water down, he can't help apologizing.
  | slighted
  | apology
  // The guest makes as if to leave, but has another bow to come.
  | turning_back
  // A try's guest has made every bow, and stays where a night's would walk off.
  | done

pub data Visit {
  number: Size,
  age: Size = 0,
  stage: Stage = :arriving,
  stage_age: Size = 0,
  bows_made: Size = 0,
  // How many ticks in a row the kappa has been low enough during the guest's bow.
  answered_for: Size = 0,
}

pub fn Visit.guest(self) -> Guest { guest_at(@number) }

pub fn Visit.bow(self) -> Bow { bow_of(@guest(), round_of(@number)) }

pub fn Visit.has_just_entered(self, stage: Stage) -> Bool { @stage == stage and @stage_age == 0 }

pub fn Visit.is_second_bow(self) -> Bool {
  match @stage {
    :arriving | :done => false
    :turning_back | :signaling => @bows_made > 0
    :bowing | :pleased | :slighted | :apology => @bows_made > 1
  }
}

pub spec fn Visit.is_about_to_bow(self) -> Bool {
  @stage == :signaling and @stage_age + 1 >= 3 * @bow().beat
}

// The guest has bowed, and he has yet to bow back.
pub spec fn Visit.is_owed_a_bow(self) -> Bool { @stage is :bowing | :slighted | :apology }

// What a guest can see of the kappa. No signal or apology begins until he's ready for it. That's
// what makes every signal early enough, whatever he was doing before.
pub data Glance { bend: Int, is_ready: Bool }

pub fn Visit.step(edit self, kappa: Glance, is_try: Bool) {
  @age += 1
  @stage_age += 1
  match @stage {
    :arriving | :turning_back => if @stage_age >= walk_time and kappa.is_ready {
      @enter(:signaling)
    }
    :signaling => if @stage_age >= @bow().warning() { @begin_bow() }
    :bowing => @watch_answer(kappa.bend)
    :pleased => if @stage_age >= pause_time { @move_on(is_try) }
    :slighted => if @stage_age >= pause_time and kappa.is_ready { @enter(:apology) }
    :apology => if @stage_age >= apology_time { @move_on(is_try) }
    :done => {}
  }
}

fn Visit.enter(edit self, stage: Stage) {
  @stage = stage
  @stage_age = 0
}

fn Visit.begin_bow(edit self) {
  @bows_made += 1
  @answered_for = 0
  @enter(:bowing)
}

// A guest never gives up on an answer that's under way.
fn Visit.watch_answer(edit self, bend: Int) {
  bow = @bow()
  if bend >= bow.depth {
    @answered_for += 1
    if @answered_for >= bow.hold { @enter(:pleased) }
  } else {
    @answered_for = 0
    if @stage_age >= bow.patience { @enter(:slighted) }
  }
}

fn Visit.move_on(edit self, is_try: Bool) {
  if @bows_made < @guest().bows {
    @enter(:turning_back)
  } else if is_try {
    @enter(:done)
  } else {
    self = Visit { number: @number + 1 }
  }
}
