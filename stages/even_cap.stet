// Shares a budget among the lamps under an even cap, which dims the brightest and spares the rest.
part proofs/even_cap

// The levels that one lamp may be given.
pub data Span { low: u8, high: u8 } where low <= high

// The levels that the lamps would get if there were no limit on fading.
pub fn settled_levels(wanted: [u8], budget: Size) -> List<u8> {
  claim is_settled(wanted, budget, result)

  share(wanted.map(high => Span { low: 0, high }), budget)
}

// Raises the lamps together until the budget is spent. A shortage then costs only the brightest
// parts of the picture, where scaling every lamp down would flatten the shadows too.
pub fn share(spans: [Span], budget: Size) -> List<u8> {
  proved require total_at(spans, 0) <= budget

  claim result.size == spans.size
  claim every i in 0..spans.size { spans[i].low <= result[i] <= spans[i].high }
  claim result.sum() <= budget
  claim result.sum() == budget or every i in 0..spans.size { result[i] == spans[i].high }
  claim every i in 0..spans.size {
    every j in 0..spans.size {
      if result[i] < spans[i].high and result[j] > spans[j].low { is_not_ahead(result, j, i) }
    }
  }

  if total_at(spans, 255) <= budget { return spans.map(span => span.at(255)) }

  var cap = 0, too_high = 255
  while too_high - cap > 1 {
    invariant total_at(spans, cap) <= budget < total_at(spans, too_high)
    decreases too_high - cap

    middle = (cap + too_high) / 2
    if total_at(spans, middle) <= budget { cap = middle } else { too_high = middle }
  }

  // What's left can't raise every lamp by one more level, so it goes to the first ones.
  var levels = List<u8>(), spare = budget - total_at(spans, cap)
  for i, span in spans {
    invariant levels.size == i
    invariant levels.sum() + total_at(spans[i..], cap) + spare == budget

    // The lamps that are left can take all that's spare, so the whole budget gets spent.
    invariant spare == 0 or spare < total_at(spans[i..], too_high) - total_at(spans[i..], cap)
    invariant every j in 0..i {
      levels[j] == spans[j].at(too_high)
        or (spare == 0 and every later in j..i { levels[later] == spans[later].at(cap) })
    }

    level = span.at(if spare > 0 { too_high } else { cap })
    spare -= level - span.at(cap)
    levels.push(level)
  }

  levels
}

// The level in the span that's nearest to the cap.
fn Span.at(self, cap: Int) -> u8 { u8(cap.clamp(@low, @high)) }

pub fn total(levels: [u8]) -> Int { levels.sum(level => Int(level)) }

fn total_at(spans: [Span], cap: Int) -> Int { spans.sum(span => Int(span.at(cap))) }

// The lamps get what they want, or else all of the budget under an even cap.
pub spec fn is_settled(wanted: [u8], budget: Int, levels: [u8]) -> Bool {
  levels.size == wanted.size
    and levels.sum() <= budget
    and (every i in 0..levels.size { levels[i] <= wanted[i] })
    and every i in 0..levels.size {
      if levels[i] < wanted[i] {
        levels.sum() == budget and every j in 0..levels.size { is_not_ahead(levels, j, i) }
      }
    }
}

// A lamp is no brighter than another, apart from the one level that a tie gives to the earlier.
spec fn is_not_ahead(levels: [u8], lamp: Int, other: Int) -> Bool {
  (levels.get(lamp) else 0) <= (levels.get(other) else 0) + if lamp < other { 1 } else { 0 }
}

// No lamp is brighter in the first levels than in the second.
pub spec fn is_within(less: [u8], more: [u8]) -> Bool {
  less.size == more.size and every i in 0..less.size { less[i] <= more[i] }
}
