// Runs a long search a step at a time, so that it can show its progress and be stopped.
import worker

// `advance` does a step, and returns the percent that's done, which is passed to `report`. It's
// over at 100. A worker does it all, unless the search `is_small` or the workers' script can't be
// loaded.
pub fn run<S: Owned, R: Owned>(
  begin: pure fn() -> S uses nothing,
  advance: pure fn(edit S) -> Int uses nothing,
  finish: pure fn(S) -> R uses nothing,
  report: fn(Int),
  is_small: Bool = false,
  is_slow_to_finish: Bool = false,
) -> R {
  if not is_small and await worker.keep(begin) is some(started) {
    var kept = started
    loop {
      percent = await kept.run(advance)
      report(percent)
      if percent == 100 { return await kept.run((edit search) => finish(search)) }
    }
  }

  // The page pauses between steps, so a search of one step never shows its progress. If `finish` is
  // slow, it gets a pause before it too.
  var search = begin()
  loop {
    percent = advance(edit search)
    report(percent)
    if percent < 100 or is_slow_to_finish { await sleep(20ms) }
    if percent == 100 { return finish(search) }
  }
}
