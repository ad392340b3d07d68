// What the browser remembers from one visit to the next.
import storage
import ./backup
import ./rules/game { Game }
import ./rules/practice { Lesson, Practice }
import ./rules/record { Record }

live best = storage.slot("best-applause", 0)
live muted = storage.slot("muted", false)

// The latest record that two nights shared.
live tied = storage.slot("tied-applause", 0)

// This area outlasts a crash of the browser.
live stamp_card = storage.slot("stamps", List<Lesson>(), area: :unsent)

pub live stamps = @stamp_card.value
pub live best_applause = @best.value
pub live is_muted = @muted.value

// This also backs up a record from an earlier release.
task restore_record {
  backed_up = await backup.open() catch _ { return }
  @best.read_again()
  if backed_up > @best.value { @best.change(it => it = max(it, backed_up)) }
  if backed_up < @best.value { backup.add(@best.value) }
}

// Returns whether this night beats every other. `earlier` is what it saved last.
pub fn record_applause(game: Game, earlier: Int?) -> Bool {
  // Practice never changes the record.
  proved require not game.night.is_try

  applause = game.score.applause

  // A tab that was frozen hasn't heard what the others have saved.
  @tied.read_again()
  tied_at = @tied.value
  (record, is_best) = @best.change(it => {
    var latest = Record { applause: it, is_tied: it == tied_at }
    beats_the_rest = latest.enter(applause, earlier)
    it = latest.applause
    (latest, beats_the_rest)
  })

  if not @best.has_failed { backup.add(record.applause) }
  if record.is_tied and record.applause != tied_at { @tied.set(record.applause) }
  is_best
}

// This adds to the newest card, so it keeps the stamps of a tab that it hasn't heard from.
pub fn add_stamp(practice: Practice) {
  proved require practice.has_earned_stamp()

  lesson = practice.lesson
  @stamp_card.change(it => if not it.has(lesson) { it.push(lesson) })
}

pub fn toggle_sound() { @muted.set(not @is_muted) }
