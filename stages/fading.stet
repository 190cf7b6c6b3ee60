// Takes the lamps from the last frame's levels toward the wanted ones, within the budget and the
// fade limit.
part proofs/fading

import ./even_cap { Span, settled_levels, share, sums_keep_order, total }
import ./idling { paid_idle }
import ./limits { Limits }
import ./rationing

// Returns the levels for this frame, given the last frame's and those that the picture wants.
pub fn next_levels(previous: [u8], wanted: [u8], limits: Limits) -> List<u8> {
  require wanted.size == previous.size

  claim obeys(previous, settled_levels(wanted, limits.budget), result, limits)
  claim if not is_fading(previous, settled_levels(wanted, limits.budget), limits) {
    result == settled_levels(wanted, limits.budget)
  }

  // A budget that the last frame met never forces a fast fade.
  claim if previous.sum() <= limits.budget {
    every i in 0..result.size { result[i] >= previous[i] - Int(limits.fade) }
  }

  // No lamp is brighter than it has a reason to be, and none goes short while there's power left.
  claim every i in 0..result.size {
    result[i] <= max(Int(wanted[i]), previous[i] - Int(limits.fade))
  }

  claim result.sum() == limits.budget or every i in 0..result.size { result[i] >= wanted[i] }

  // Brightening never takes the power that a lamp needs to reach the idle level.
  claim if every level in wanted { level >= limits.idle_level } {
    reaches_idle(previous, settled_levels(wanted, limits.budget), result, limits)
  }

  // If the budget can pay for the picture, only a fading lamp can leave another short.
  claim if wanted.sum() <= limits.budget and every i in 0..result.size { result[i] <= wanted[i] } {
    result == wanted
  } by {
    sums_keep_order(result, wanted)
  }

  // Power goes first to light that the lamps have and would settle at, so that the picture doesn't
  // dip. It then goes to fading light that's still wanted, to the rest of the fade, and last to
  // brightening.
  settled = settled_levels(wanted, limits.budget)
  kept = List.filled_by(previous.size, i => min(previous[i], settled[i]))
  owed = List.filled_by(kept.size, i => max(kept[i], previous[i].saturating_sub(limits.fade)))
  useful = List.filled_by(kept.size, i => min(owed[i], wanted[i]))
  proof sums_keep_order(kept, settled)
  proof sums_keep_order(useful, owed)
  prove floors(previous, settled, limits.fade).sum() == owed.sum()
  spans = if limits.budget < total(useful) {
    List.filled_by(kept.size, i => Span { low: kept[i], high: useful[i] })
  } else if limits.budget < total(owed) {
    List.filled_by(kept.size, i => Span { low: useful[i], high: owed[i] })
  } else {
    List.filled_by(kept.size, i => Span { low: owed[i], high: max(owed[i], wanted[i]) })
  }

  prove if limits.budget < owed.sum() { spans.sum(span => Int(span.high)) > limits.budget }
  levels = share(spans, limits.budget)
  prove if limits.budget < owed.sum() { levels.sum() == limits.budget }
  prove if not is_fading(previous, settled, limits) { levels == settled } by {
    even_cap.even_share_is_settled(wanted, limits.budget, settled, levels)
  }

  spec lowest = idle_floors(previous, settled, limits)
  proof sums_keep_order(owed, lowest)
  prove if lowest.sum() <= limits.budget and every level in wanted { level >= limits.idle_level } {
    every level in levels { level >= limits.idle_level }
  } by {
    if any level in levels { level < limits.idle_level } { sums_keep_order(levels, lowest) }
  }

  levels
}

// Whether a change of levels keeps to the limits, and leaves no lamp below both its last level and
// its settled one. If the budget can't pay for that and for the allowed fade, the lamps fade
// further, but only until they meet it.
pub spec fn obeys(before: [u8], settled: [u8], after: [u8], limits: Limits) -> Bool {
  lowest = floors(before, settled, limits.fade)
  settled.size == before.size
    and after.size == before.size
    and after.sum() <= limits.budget
    and (every i in 0..after.size { after[i] >= min(before[i], settled[i]) })
    and if lowest.sum() <= limits.budget {
      every i in 0..after.size { after[i] >= before[i] - Int(limits.fade) }
    } else {
      after.sum() == limits.budget and every i in 0..after.size { after[i] <= lowest[i] }
    }
}

// Whether the limit on fading holds some lamp above its settled level.
pub spec fn is_fading(before: [u8], settled: [u8], limits: Limits) -> Bool {
  any lamp, level in before { level - Int(limits.fade) > (settled.get(lamp) else 0) }
}

// The least that each lamp could have if it neither dipped nor faded faster than allowed.
spec fn floors(before: [u8], settled: [u8], fade: u8) -> List<Int> {
  range_list(0, before.size).map(i => {
    max(Int(min(before[i], settled.get(i) else 0)), before[i] - Int(fade))
  })
}

// Whether the lamps keep to the idle level as far as the budget and the fade limit let them.
// `picture` is the levels that would be wanted without it.
pub spec fn idles(before: [u8], picture: [u8], settled: [u8], after: [u8], limits: Limits) -> Bool {
  (idle, paid) = (limits.idle_level, paid_idle(after.size, limits))
  before.size == after.size
    and picture.size == after.size
    and reaches_idle(before, settled, after, limits)
    and (every level in settled { level >= paid })
    // A lamp that's burning doesn't drop out, whatever the picture or the other lamps want.
    and (every i, level in after { level >= min(Int(before[i]), paid) })
    // A raise is immediate if the budget can pay for it on top of the last levels.
    and (if before.map(level => max(level, idle)).sum() <= limits.budget {
      every level in after { level >= idle }
    })
    // With power left, a lamp's level doesn't depend on whether its neighbors idle.
    and if after.sum() < limits.budget {
      every i, level in after {
        level == max(Int(max(picture[i], idle)), before[i] - Int(limits.fade))
      }
    }
}

// No lamp is under the idle level, if the budget can pay for that with no dip and no fast fade.
spec fn reaches_idle(before: [u8], settled: [u8], after: [u8], limits: Limits) -> Bool {
  if idle_floors(before, settled, limits).sum() <= limits.budget {
    every level in after { level >= limits.idle_level }
  }
}

spec fn idle_floors(before: [u8], settled: [u8], limits: Limits) -> List<u8> {
  floors(before, settled, limits.fade).map(floor => u8(max(floor, Int(limits.idle_level))))
}
