// Why the lamps keep to the idle level while they fade.
part of fading

// Joins the claims of `Demand.new` and `next_levels`.
pub proof fn lamps_idle(before: [u8], picture: [u8], wanted: [u8], after: [u8], limits: Limits) {
  spec settled = settled_levels(wanted, limits.budget)

  require rationing.serves_picture_and_idle(picture, wanted, limits), before.size == wanted.size
  require after == next_levels(before, wanted, limits)

  claim idles(before, picture, settled, after, limits)

  idling.settled_lamps_idle(wanted, limits)
  spec lowest = idle_floors(before, settled, limits)
  spec lifted = before.map(level => max(level, limits.idle_level))
  sums_keep_order(lowest, lifted)
  if lowest.sum() <= limits.budget {
    sums_keep_order(repeated_byte(limits.idle_level, before.size), lowest)
    prove paid_idle(before.size, limits) == limits.idle_level or before.size == 0
  }
}
