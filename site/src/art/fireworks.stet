// Fireworks over the far bank.
import math { tau }
import ./backdrop { horizon }
import ./motion { ease_out, mix, progress, scatter_in }
import ./picture { Color, Picture, pixel }

const launch_gap = 64
const climb_time = 40
const burn_time = 120
const colors: List<Color> = [:gold, :pink, :green, :red]

// `age` counts from the burst, so it's negative while the shell is climbing.
data Shell { x: Int, y: Int, radius: Int, color: Color, age: Int }

// The shell that was launched `back` launches before the latest.
fn shell_at(clock: Int, back: Int) -> Shell {
  number = clock / launch_gap - back
  Shell {
    x: (number * 173).floor_mod(400) - 190,
    y: scatter_in(number, 11, 26, 62),
    radius: scatter_in(number, 12, 26, 48),
    color: colors[number.floor_mod(colors.size)],
    age: clock - number * launch_gap - climb_time,
  }
}

// The color of the latest burst, which is what glints in the water.
pub fn glint_at(clock: Int) -> Color {
  shell_at(clock, if shell_at(clock, 0).age >= 0 { 0 } else { 1 }).color
}

pub fn draw_fireworks(edit picture: Picture, clock: Int) {
  for back in reverse 0..3 {
    shell = shell_at(clock, back)
    if shell.age < 0 {
      draw_climb(edit picture, shell)
    } else if shell.age < burn_time {
      draw_ring(edit picture, shell, 28)
      draw_ring(edit picture, Shell { ..shell, radius: shell.radius * 2 / 3 }, 18)
      draw_ring(edit picture, Shell { ..shell, radius: shell.radius / 3, color: :cream }, 10)
    }
  }
}

fn draw_climb(edit picture: Picture, shell: Shell) {
  climbed = ease_out(progress(shell.age + climb_time, climb_time))
  y = pixel(mix(F64(horizon - 26), F64(shell.y), climbed))
  picture.box(shell.x, y, 1, 2, :cream)
  for gap in [3, 5, 8] { picture.dot(shell.x, y + gap, :gold) }
}

// The sparks spread, sag, and go dark one by one.
fn draw_ring(edit picture: Picture, shell: Shell, sparks: Int) {
  burned = progress(shell.age, burn_time)
  reach = F64(shell.radius) * (1.0 - (1.0 - burned).powi(5))
  for spark in 0..sparks {
    angle = tau * F64(spark) / F64(sparks) + F64(shell.radius)
    life = scatter_in(spark, shell.radius, 70, burn_time - 14)
    if shell.age > life + 14 { continue }
    for behind in reverse 0..pixel(reach * (1.0 - burned) / 4.0) + 1 {
      x = F64(shell.x) + (reach - F64(behind)) * angle.cos()
      y = F64(shell.y) + (reach - F64(behind)) * angle.sin() + 12.0 * burned * burned
      is_white_hot = behind == 0 and shell.age < life / 2
      color = if shell.age > life {
        Color.indigo
      } else if is_white_hot {
        :cream
      } else {
        shell.color
      }

      picture.dot(pixel(x), pixel(y), color)
    }
  }
}
