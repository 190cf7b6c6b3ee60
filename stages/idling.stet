// Raises the lamps to the idle level, as far as the budget can pay for it.
part proofs/idling

import ./even_cap { is_settled, is_within, settled_levels, sums_keep_order }
import ./limits { Limits }

// Raises the levels that a picture wants to the idle level. That comes before the ceiling is chosen
// and the power is shared, so that both allow for what the idling lamps take.
pub fn with_idle(wanted: [u8], limits: Limits) -> List<u8> {
  // Lamps are only raised, and only to the idle level. They all reach it unless that spends the
  // budget.
  claim result.size == wanted.size
  claim every i, level in result { wanted[i] <= level <= max(wanted[i], limits.idle_level) }
  claim every level in result { level >= paid_idle(result.size, limits) }
  claim result.sum() >= limits.budget or every level in result { level >= limits.idle_level }
  claim if limits.idle_level == 0 { result == wanted }
  claim every i, level in result { level == max(wanted[i], idle_levels(wanted.size, limits)[i]) }

  idle = idle_levels(wanted.size, limits)
  List.filled_by(wanted.size, i => max(wanted[i], idle[i]))
}

// The idle level for each lamp, or even shares of a budget that can't pay for that.
pub fn idle_levels(lamp_count: Size, limits: Limits) -> List<u8> {
  claim result.size == lamp_count
  claim is_settled(repeated_byte(limits.idle_level, lamp_count), limits.budget, result)
  claim every level in result { paid_idle(lamp_count, limits) <= level <= limits.idle_level }
  claim result.sum() == limits.budget or every level in result { level == limits.idle_level }

  asked = List.filled(lamp_count, limits.idle_level)
  proof settled_lamps_idle(asked, limits)
  settled_levels(asked, limits.budget)
}

// The idle level, or if it's lower, the highest level that the budget can give to every lamp.
pub spec fn paid_idle(lamp_count: Int, limits: Limits) -> Int {
  min(Int(limits.idle_level), limits.budget / max(lamp_count, 1))
}
