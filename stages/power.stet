// Holds the lamps to the power budget and the fade limit, whatever the picture asks for.
part proofs/power

import ./even_cap { Span, is_settled, is_within, settled_levels, share, sums_keep_order, total }
import ./limits { Limits }

// What a picture asks of the lamps, idling lamps included.
pub data Demand {
  // The levels that it wants, once the rings past the first are held to the power that's left.
  wanted: List<u8>,
  // The power that it would take with all the rings.
  power: Int where it >= 0,
  // Whether that's over the budget, but the idling lamps alone give all the light that's needed.
  is_met_by_idling: Bool = false,
}

pub fn Demand.fits(self, budget: Size) -> Bool { @power <= budget or @is_met_by_idling }

// `rings` is a picture's levels after the first ring of lamps, and after each later one.
pub fn demand(rings: [List<u8>], limits: Limits) -> Demand {
  require rings.size >= 1
  proved require only_rise(rings)

  spec picture = rings[rings.size - 1]

  claim result.power == with_idle(picture, limits).sum() and not result.is_met_by_idling
  claim if result.power <= limits.budget { result.wanted == with_idle(picture, limits) }
  claim is_rationed(rings, result.wanted, limits)
  claim is_within(idle_levels(picture.size, limits), result.wanted)

  whole = with_idle(rings[rings.size - 1], limits)
  power = total(whole)
  Demand { power, wanted: if power <= limits.budget { whole } else { ration(rings, limits) } }
}

// The idling lamps and the first ring are wanted whatever they cost. Later rings add less light for
// their power, so they're paid for in order, and the one where the budget ends shares what's left.
fn ration(rings: [List<u8>], limits: Limits) -> List<u8> {
  require rings.size >= 1
  proved require only_rise(rings)

  claim is_rationed(rings, result, limits) and is_within(idle_levels(result.size, limits), result)

  var paid = with_idle(rings[0], limits)
  if total(paid) > limits.budget { return paid }
  for ring in 1..rings.size {
    invariant paid == with_idle(rings[ring - 1], limits) and paid.sum() <= limits.budget

    next = with_idle(rings[ring], limits)
    if total(next) > limits.budget {
      spans = List.filled_by(paid.size, i => Span { low: paid[i], high: next[i] })
      return share(spans, limits.budget)
    }

    paid = next
  }

  paid
}

pub spec fn only_rise(rings: [List<u8>]) -> Bool {
  every later in 0..rings.size {
    every i in 0..later { is_within(rings[i], rings[later]) }
  }
}

// Each ring is paid for in full, or else nothing past it is wanted.
pub spec fn is_rationed(rings: [List<u8>], wanted: [u8], limits: Limits) -> Bool {
  picture = rings.last() else return false
  is_asked_for(picture, wanted, limits) and every levels in rings {
    (wanted.sum() <= limits.budget and is_within(levels, wanted))
      or is_within(wanted, with_idle(levels, limits))
  }
}

// Raises the levels that a picture wants to the idle level. That comes before the ceiling is chosen
// and the power is shared, so that both allow for what the idling lamps take.
pub fn with_idle(wanted: [u8], limits: Limits) -> List<u8> {
  claim is_idled(wanted, result, limits)
  claim if limits.idle_level == 0 { result == wanted }
  claim every i, level in result { level == max(wanted[i], idle_levels(wanted.size, limits)[i]) }

  idle = idle_levels(wanted.size, limits)
  List.filled_by(wanted.size, i => max(wanted[i], idle[i]))
}

// The idle level for each lamp, or even shares of a budget that can't pay for that.
pub fn idle_levels(lamp_count: Size, limits: Limits) -> List<u8> {
  claim result.size == lamp_count
  claim is_settled(repeated_byte(limits.idle_level, lamp_count), limits.budget, result)
  claim every level in result { paid_idle(lamp_count, limits) <= level <= limits.idle_level }
  claim result.sum() == limits.budget or every level in result { level == limits.idle_level }

  asked = List.filled(lamp_count, limits.idle_level)
  proof settled_lamps_idle(asked, limits)
  settled_levels(asked, limits.budget)
}

// The idle level, or if it's lower, the highest level that the budget can give to every lamp.
spec fn paid_idle(lamp_count: Int, limits: Limits) -> Int {
  min(Int(limits.idle_level), limits.budget / max(lamp_count, 1))
}

// Lamps are only raised, and only to the idle level. They all reach it unless that spends the
// budget.
pub spec fn is_idled(wanted: [u8], raised: [u8], limits: Limits) -> Bool {
  raised.size == wanted.size
    and (every i, level in raised { wanted[i] <= level <= max(wanted[i], limits.idle_level) })
    and (every level in raised { level >= paid_idle(raised.size, limits) })
    and (raised.sum() >= limits.budget or every level in raised { level >= limits.idle_level })
}

// Lamps are wanted only for the picture or to idle, and get all that those ask unless that spends
// the budget.
pub spec fn is_asked_for(picture: [u8], wanted: [u8], limits: Limits) -> Bool {
  wanted.size == picture.size
    and (every i, level in wanted {
      paid_idle(wanted.size, limits) <= level <= max(picture[i], limits.idle_level)
    })
    and (wanted.sum() >= limits.budget
      or every i, level in wanted { level == max(picture[i], limits.idle_level) })
}

// Returns the levels for this frame, given the last frame's and those that the picture wants.
pub fn next_levels(previous: [u8], wanted: [u8], limits: Limits) -> List<u8> {
  require wanted.size == previous.size

  claim obeys(previous, settled_levels(wanted, limits.budget), result, limits)
  claim if not is_fading(previous, settled_levels(wanted, limits.budget), limits) {
    result == settled_levels(wanted, limits.budget)
  }

  // A budget that the last frame met never forces a fast fade.
  claim if previous.sum() <= limits.budget {
    every i in 0..result.size { result[i] >= previous[i] - Int(limits.fade) }
  }

  // No lamp is brighter than it has a reason to be, and none goes short while there's power left.
  claim every i in 0..result.size {
    result[i] <= max(Int(wanted[i]), previous[i] - Int(limits.fade))
  }

  claim result.sum() == limits.budget or every i in 0..result.size { result[i] >= wanted[i] }

  // Brightening never takes the power that a lamp needs to reach the idle level.
  claim if every level in wanted { level >= limits.idle_level } {
    reaches_idle(previous, settled_levels(wanted, limits.budget), result, limits)
  }

  // If the budget can pay for the picture, only a fading lamp can leave another short.
  claim if wanted.sum() <= limits.budget and every i in 0..result.size { result[i] <= wanted[i] } {
    result == wanted
  } by {
    sums_keep_order(result, wanted)
  }

  // Power goes first to light that the lamps have and would settle at, so that the picture doesn't
  // dip. It then goes to fading light that's still wanted, to the rest of the fade, and last to
  // brightening.
  settled = settled_levels(wanted, limits.budget)
  kept = List.filled_by(previous.size, i => min(previous[i], settled[i]))
  owed = List.filled_by(kept.size, i => max(kept[i], previous[i].saturating_sub(limits.fade)))
  useful = List.filled_by(kept.size, i => min(owed[i], wanted[i]))
  proof sums_keep_order(kept, settled)
  proof sums_keep_order(useful, owed)
  prove floors(previous, settled, limits.fade).sum() == owed.sum()
  spans = if limits.budget < total(useful) {
    List.filled_by(kept.size, i => Span { low: kept[i], high: useful[i] })
  } else if limits.budget < total(owed) {
    List.filled_by(kept.size, i => Span { low: useful[i], high: owed[i] })
  } else {
    List.filled_by(kept.size, i => Span { low: owed[i], high: max(owed[i], wanted[i]) })
  }

  prove if limits.budget < owed.sum() { spans.sum(span => Int(span.high)) > limits.budget }
  levels = share(spans, limits.budget)
  prove if limits.budget < owed.sum() { levels.sum() == limits.budget }
  prove if not is_fading(previous, settled, limits) { levels == settled } by {
    even_cap.even_share_is_settled(wanted, limits.budget, settled, levels)
  }

  spec idling = idle_floors(previous, settled, limits)
  proof sums_keep_order(owed, idling)
  prove if idling.sum() <= limits.budget and every level in wanted { level >= limits.idle_level } {
    every level in levels { level >= limits.idle_level }
  } by {
    if any level in levels { level < limits.idle_level } { sums_keep_order(levels, idling) }
  }

  levels
}

// Whether a change of levels keeps to the limits, and leaves no lamp below both its last level and
// its settled one. If the budget can't pay for that and for the allowed fade, the lamps fade
// further, but only until they meet it.
pub spec fn obeys(before: [u8], settled: [u8], after: [u8], limits: Limits) -> Bool {
  lowest = floors(before, settled, limits.fade)
  settled.size == before.size
    and after.size == before.size
    and after.sum() <= limits.budget
    and (every i in 0..after.size { after[i] >= min(before[i], settled[i]) })
    and if lowest.sum() <= limits.budget {
      every i in 0..after.size { after[i] >= before[i] - Int(limits.fade) }
    } else {
      after.sum() == limits.budget and every i in 0..after.size { after[i] <= lowest[i] }
    }
}

// Whether the limit on fading holds some lamp above its settled level.
pub spec fn is_fading(before: [u8], settled: [u8], limits: Limits) -> Bool {
  any lamp, level in before { level - Int(limits.fade) > (settled.get(lamp) else 0) }
}

// The least that each lamp could have if it neither dipped nor faded faster than allowed.
spec fn floors(before: [u8], settled: [u8], fade: u8) -> List<Int> {
  range_list(0, before.size).map(i => {
    max(Int(min(before[i], settled.get(i) else 0)), before[i] - Int(fade))
  })
}

// Whether the lamps keep to the idle level as far as the budget and the fade limit let them.
// `picture` is the levels that would be wanted without it.
pub spec fn idles(before: [u8], picture: [u8], settled: [u8], after: [u8], limits: Limits) -> Bool {
  (idle, paid) = (limits.idle_level, paid_idle(after.size, limits))
  before.size == after.size
    and picture.size == after.size
    and reaches_idle(before, settled, after, limits)
    and (every level in settled { level >= paid })
    // A lamp that's burning doesn't drop out, whatever the picture or the other lamps want.
    and (every i, level in after { level >= min(Int(before[i]), paid) })
    // A raise is immediate if the budget can pay for it on top of the last levels.
    and (if before.map(level => max(level, idle)).sum() <= limits.budget {
      every level in after { level >= idle }
    })
    // With power left, a lamp's level doesn't depend on whether its neighbors idle.
    and if after.sum() < limits.budget {
      every i, level in after {
        level == max(Int(max(picture[i], idle)), before[i] - Int(limits.fade))
      }
    }
}

// No lamp is under the idle level, if the budget can pay for that with no dip and no fast fade.
spec fn reaches_idle(before: [u8], settled: [u8], after: [u8], limits: Limits) -> Bool {
  if idle_floors(before, settled, limits).sum() <= limits.budget {
    every level in after { level >= limits.idle_level }
  }
}

spec fn idle_floors(before: [u8], settled: [u8], limits: Limits) -> List<u8> {
  floors(before, settled, limits.fade).map(floor => u8(max(floor, Int(limits.idle_level))))
}
