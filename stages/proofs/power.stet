// Why there's only one way for the lamps to settle, and why they settle at the idle level or above.
part of power

// Lamps that start at or below their settled levels, and are raised evenly, end at those levels.
proof fn even_share_is_settled(wanted: [u8], budget: Int, settled: [u8], levels: [u8]) {
  require is_settled(wanted, budget, settled), levels.size == wanted.size, levels.sum() <= budget
  require every i in 0..levels.size { levels[i] <= wanted[i] }
  require every i in 0..levels.size {
    if levels[i] < wanted[i] {
      levels.sum() == budget
        and every j in 0..levels.size { levels[j] <= settled[j] or is_not_ahead(levels, j, i) }
    }
  }

  claim levels == settled

  // Both shares are even, so if one lamp is above its settled level, none is below. The totals then
  // leave no room for a difference either way.
  if any j in 0..levels.size { levels[j] > settled[j] } {
    sums_keep_order(settled, levels)
  } else {
    sums_keep_order(levels, settled)
  }
}

pub proof fn paid_levels_settle(wanted: [u8], budget: Size) {
  claim if wanted.sum() <= budget { settled_levels(wanted, budget) == wanted }
}

// Under an even cap, one lamp can only be short of a level if none is above it. They'd then leave
// some of a budget that can give that level to them all.
proof fn settled_lamps_idle(wanted: [u8], limits: Limits) {
  spec least = paid_idle(wanted.size, limits)
  spec settled = settled_levels(wanted, limits.budget)

  require every level in wanted { level >= least }

  claim every level in settled { level >= least }

  if any level in settled { level < least } {
    sums_keep_order(settled, repeated_byte(u8(least), wanted.size))
  }
}

// Joins the claims of `demand` and `next_levels`.
pub proof fn lamps_idle(before: [u8], picture: [u8], wanted: [u8], after: [u8], limits: Limits) {
  spec settled = settled_levels(wanted, limits.budget)

  require is_asked_for(picture, wanted, limits), before.size == wanted.size
  require after == next_levels(before, wanted, limits)

  claim idles(before, picture, settled, after, limits)

  settled_lamps_idle(wanted, limits)
  spec idling = idle_floors(before, settled, limits)
  spec lifted = before.map(level => max(level, limits.idle_level))
  sums_keep_order(idling, lifted)
  if idling.sum() <= limits.budget {
    sums_keep_order(repeated_byte(limits.idle_level, before.size), idling)
    prove paid_idle(before.size, limits) == limits.idle_level or before.size == 0
  }
}

pub proof fn sums_keep_order(less: [u8], more: [u8]) {
  require less.size == more.size, every i in 0..less.size { less[i] <= more[i] }
  decreases less.size

  claim less.sum() <= more.sum()
  claim less.sum() < more.sum() or every i in 0..less.size { less[i] == more[i] }

  if less.size > 0 {
    sums_keep_order(less[..less.size - 1], more[..less.size - 1])
  }
}

// An even cap takes nothing from the idling lamps' levels, since those are even themselves.
pub proof fn settling_spares_idle(wanted: [u8], limits: Limits) {
  spec idle = idle_levels(wanted.size, limits)
  spec settled = settled_levels(wanted, limits.budget)

  require is_within(idle, wanted)

  claim is_within(idle, settled)

  // If one lamp settled under its share, none could be above its own, and power would be left over.
  if any i in 0..idle.size { settled[i] < idle[i] } { sums_keep_order(settled, idle) }
}
