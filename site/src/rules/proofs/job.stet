// Rules about several moves in a row. A claim can't make a call that edits, so each of these plays
// the moves and is proved to return true. The page never calls them.
part of job

// Skip gives the same job however long the flush was watched first, even if that was to its end.
pub fn skipping_matches_watching(job: Job, ticks: Int) -> Bool {
  claim result

  var skipped = job, watched = job
  skipped.finish_flush()
  for _ in 0..ticks {
    invariant watched.quota == job.quota and watched.earlier_flushes() == job.earlier_flushes()
    invariant watched.flushes.last()?.outcome() == job.flushes.last()?.outcome()

    watched.tick()
  }

  watched.finish_flush()
  watched == skipped
}

// Undo puts back the job as it was before the gate opened, however far the flush had got.
pub fn undo_puts_everything_back(job: Job, plan: Plan, ticks: Int, is_skipped: Bool) -> Bool {
  claim result

  if not job.can_open_gate(plan) { return true }
  var played = job
  played.open_gate(plan)
  for _ in 0..ticks {
    invariant played.district == job.district and played.earlier_flushes() == job.flushes
    invariant played.quota == job.quota

    played.tick()
  }

  if is_skipped { played.finish_flush() }
  played.undo()
  played == job
}
