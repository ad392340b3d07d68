// What the browser remembers from one visit to the next.
import storage

live best = storage.slot("best-applause", 0)
live muted = storage.slot("muted", false)

pub live best_applause = @best.value
pub live is_muted = @muted.value

pub fn record_applause(applause: Int) { @best.change(it => it = max(it, applause)) }

pub fn toggle_sound() { @muted.set(not @is_muted) }
