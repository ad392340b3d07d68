// What the browser remembers from one visit to the next.
import storage

live best = storage.slot("best-applause", 0)

pub live best_applause = @best.value

pub fn record_applause(applause: Int) { @best.change(it => it = max(it, applause)) }
