// Holds the lamps to the power budget and the fade limit, whatever the picture asks for.

pub data Limits {
  // The most that the lamps' levels may add up to. A lamp's level is from 0 to 255.
  budget: Size,
  // How many levels a lamp may drop in one frame. 255 lets it go out at once.
  fade: u8,
}

// The levels that one lamp may be given.
data Span { low: u8, high: u8 } where low <= high

// Returns the levels for this frame, given the last frame's and those that the picture wants.
pub fn next_levels(previous: [u8], wanted: [u8], limits: Limits) -> List<u8> {
  require wanted.size == previous.size

  spec faded = faded_total(previous, limits.fade)

  claim result.size == previous.size
  claim result.sum() <= limits.budget
  claim if faded <= limits.budget {
    every i in 0..result.size { result[i] >= previous[i] - Int(limits.fade) }
  } else {
    // The budget forces a faster fade, so all of it goes to the lamps that are fading.
    result.sum() == limits.budget
      and every i in 0..result.size { result[i] <= max(previous[i] - Int(limits.fade), 0) }
  }

  // No lamp is brighter than it has a reason to be, and none goes short while there's power left.
  claim every i in 0..result.size {
    result[i] <= max(Int(wanted[i]), previous[i] - Int(limits.fade))
  }

  claim result.sum() == limits.budget or every i in 0..result.size { result[i] >= wanted[i] }

  // Power goes first to light that's both wanted and owed to the fade, then to the rest of the
  // fade, and last to brightening.
  owed = previous.map(level => level.saturating_sub(limits.fade))
  useful = List.filled_by(owed.size, i => min(owed[i], wanted[i]))
  spans = if limits.budget < total(useful) {
    useful.map(high => Span { low: 0, high })
  } else if limits.budget < total(owed) {
    List.filled_by(owed.size, i => Span { low: useful[i], high: owed[i] })
  } else {
    List.filled_by(owed.size, i => Span { low: owed[i], high: max(owed[i], wanted[i]) })
  }

  share(spans, limits.budget)
}

// What the lamps would add up to if each faded as fast as it's allowed to.
pub spec fn faded_total(levels: [u8], fade: u8) -> Int {
  levels.sum(level => max(level - Int(fade), 0))
}

fn total(levels: [u8]) -> Int { levels.sum(level => Int(level)) }

// Raises the lamps together until the budget is spent. A shortage then costs only the brightest
// parts of the picture, where scaling every lamp down would flatten the shadows too.
fn share(spans: [Span], budget: Size) -> List<u8> {
  proved require total_at(spans, 0) <= budget

  claim result.size == spans.size
  claim every i in 0..spans.size { spans[i].low <= result[i] <= spans[i].high }
  claim result.sum() <= budget
  claim result.sum() == budget or every i in 0..spans.size { result[i] == spans[i].high }

  if total_at(spans, 255) <= budget { return spans.map(span => span.at(255)) }

  var cap = 0, too_high = 255
  while too_high - cap > 1 {
    invariant total_at(spans, cap) <= budget < total_at(spans, too_high)
    decreases too_high - cap

    middle = (cap + too_high) / 2
    if total_at(spans, middle) <= budget { cap = middle } else { too_high = middle }
  }

  // What's left can't raise every lamp by one more level, so it goes to the first ones.
  var levels = List<u8>(), spare = budget - total_at(spans, cap)
  for i, span in spans {
    invariant levels.size == i
    invariant levels.sum() + total_at(spans[i..], cap) + spare == budget
    invariant spare == 0 or spare < total_at(spans[i..], too_high) - total_at(spans[i..], cap)

    level = span.at(if spare > 0 { too_high } else { cap })
    spare -= level - span.at(cap)
    levels.push(level)
  }

  levels
}

// The level in the span that's nearest to the cap.
fn Span.at(self, cap: Int) -> u8 { u8(cap.clamp(@low, @high)) }

fn total_at(spans: [Span], cap: Int) -> Int { spans.sum(span => Int(span.at(cap))) }
