// Why the lamps settle at the idle level or above.
part of power

// Under an even cap, one lamp can only be short of a level if none is above it. They'd then leave
// some of a budget that can give that level to them all.
proof fn settled_lamps_idle(wanted: [u8], limits: Limits) {
  spec least = paid_idle(wanted.size, limits)
  spec settled = settled_levels(wanted, limits.budget)

  require every level in wanted { level >= least }

  claim every level in settled { level >= least }

  if any level in settled { level < least } {
    sums_keep_order(settled, repeated_byte(u8(least), wanted.size))
  }
}

// Joins the claims of `demand` and `next_levels`.
pub proof fn lamps_idle(before: [u8], picture: [u8], wanted: [u8], after: [u8], limits: Limits) {
  spec settled = settled_levels(wanted, limits.budget)

  require is_asked_for(picture, wanted, limits), before.size == wanted.size
  require after == next_levels(before, wanted, limits)

  claim idles(before, picture, settled, after, limits)

  settled_lamps_idle(wanted, limits)
  spec idling = idle_floors(before, settled, limits)
  spec lifted = before.map(level => max(level, limits.idle_level))
  sums_keep_order(idling, lifted)
  if idling.sum() <= limits.budget {
    sums_keep_order(repeated_byte(limits.idle_level, before.size), idling)
    prove paid_idle(before.size, limits) == limits.idle_level or before.size == 0
  }
}

// An even cap takes nothing from the idling lamps' levels, since those are even themselves.
pub proof fn settling_spares_idle(wanted: [u8], limits: Limits) {
  spec idle = idle_levels(wanted.size, limits)
  spec settled = settled_levels(wanted, limits.budget)

  require is_within(idle, wanted)

  claim is_within(idle, settled)

  // If one lamp settled under its share, none could be above its own, and power would be left over.
  if any i in 0..idle.size { settled[i] < idle[i] } { sums_keep_order(settled, idle) }
}
