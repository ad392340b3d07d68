// The kappa's body, which bends while the button is held and springs up when it's let go.
import ./toss { Toss, toss_for }

pub const full_bend = 40

// Past this bend, the dish can neither hold water nor catch it.
pub const brim = 24

pub const spring_speed = 5

pub type Bend = Int where 0 <= it <= full_bend

// `press` is how many ticks the button has been down for.
pub data Kappa { bend: Bend = 0, press: Size = 0 }

pub fn Kappa.is_upright(self) -> Bool { @bend == 0 and @press == 0 }

pub fn Kappa.is_tipped(self) -> Bool { @bend > brim }

// Moves him on by a tick, and returns the toss if the button has just been let go after a dip.
pub fn Kappa.step(edit self, is_held: Bool) -> Toss? {
  claim result == (if is_held { none } else { toss_for(old @press) })
  claim @press == (if is_held { old @press + 1 } else { 0 })

  if is_held {
    @bend = min(@bend + 1, full_bend)
    @press += 1
    return none
  }

  @bend = max(@bend - spring_speed, 0)
  toss_for(replace(edit @press, 0))
}
