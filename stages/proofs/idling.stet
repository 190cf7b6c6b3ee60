// Why the lamps settle at the idle level or above.
part of idling

// Under an even cap, one lamp can only be short of a level if none is above it. They'd then leave
// some of a budget that can give that level to them all.
pub proof fn settled_lamps_idle(wanted: [u8], limits: Limits) {
  // `settled_levels` is code, so its list has a limit. A caller's proof doesn't infer that.
  require wanted.size <= Size.max_items()

  spec least = paid_idle(wanted.size, limits)
  spec settled = settled_levels(wanted, limits.budget)

  require every level in wanted { level >= least }

  claim every level in settled { level >= least }

  if any level in settled { level < least } {
    sums_keep_order(settled, repeated_byte(u8(least), wanted.size))
  }
}

// An even cap takes nothing from the idling lamps' levels, since those are even themselves.
pub proof fn settling_spares_idle(wanted: [u8], limits: Limits) {
  spec idle = idle_levels(wanted.size, limits)
  spec settled = settled_levels(wanted, limits.budget)

  require is_within(idle, wanted)

  claim is_within(idle, settled)

  // If one lamp settled under its share, none could be above its own, and power would be left over.
  if any i in 0..idle.size { settled[i] < idle[i] } { sums_keep_order(settled, idle) }
}
