// The festival stamp card, on which the player picks a guest and a round.
import icons { Icon }
import extra/data_table/cells { Cell }
import ./play
import ./rules/guests { Guest }
import ./rules/practice { Lesson, last_round }
import ./rules/timeline { to_micros }
import ./saved

const last_cell = Cell { line: Guest.all.size - 1, column: last_round - 1 }

fn cell_of(lesson: Lesson) -> Cell { Cell { line: Int(lesson.guest), column: lesson.round - 1 } }

pub view StampCard() {
  // Only this square is a stop for Tab, and the arrows move it.
  var cursor = cell_of(play.lesson)

  fn move_cursor(event: KeyEvent) {
    move = cells.move_for(event.key, event.ctrl or event.meta, false) else return
    event.prevent_default()
    @cursor = @cursor.after(move, last_cell, Guest.all.size)
  }

  <div class="picker">
    <h2>"Practice stamp card"</h2>
    <div class="stamp-card" role="grid" aria-label="Stamp card" on.keydown={move_cursor(event)}>
      <div role="row">
        <div role="columnheader">"Round"</div>
        for round in 1..=last_round { <div role="columnheader">"{round}"</div> }
      </div>
      for guest in Guest.all {
        <div role="row">
          <div role="rowheader">{guest.name}</div>
          for round in 1..=last_round {
            lesson = Lesson { guest, round }
            <Square
              lesson={lesson}
              is_current={@cursor == cell_of(lesson)}
              on.reach={@cursor = cell_of(lesson)}
            />
          }
        </div>
      }
    </div>
  </div>
}

view Square(lesson: Lesson, is_current: Bool, on.reach) {
  live is_stamped = saved.stamps.has(lesson)

  <div role="gridcell">
    <button
      aria-label="{lesson.guest.title}, round {lesson.round}{if @is_stamped { ", stamped" } else { "" }}"
      tabindex={if is_current { 0 } else { -1 }}
      autofocus={is_current}
      on.focus={on.reach()}
      on.click={play.pick(lesson, to_micros(event.time_stamp))}
    >
      if @is_stamped { <span class="stamp"><Icon name={icons.flower}/></span> }
    </button>
  </div>
}
