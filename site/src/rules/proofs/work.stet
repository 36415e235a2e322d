// A rule about several moves in a row. A claim can't make a call that edits, so this plays the
// moves and is proved to return true. The page never calls it.
part of work

// Start over and then Undo start over puts back the district's flushes, plan and quota, whatever
// plan was chosen in between.
pub fn start_over_loses_nothing(earlier: Work, name: Str, first: Plan, chosen: Plan?) -> Bool {
  claim result

  if earlier.flushes.get(name)?.is_empty() else true { return true }
  var later = earlier
  later.start_over(name, first)
  if chosen is some(plan) { later.drafts[name] = plan }
  later.undo_start_over(name)
  later.flushes.get(name) == earlier.flushes.get(name)
    and later.drafts.get(name) == earlier.drafts.get(name)
    and later.quotas.get(name) == earlier.quotas.get(name)
}
