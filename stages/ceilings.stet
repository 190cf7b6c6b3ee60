// Chooses a frame's ceiling, from the power that it would want under each one that's tried.
import ./power { Limits }
import ./rolloff { Ceiling }

// A ceiling, the levels that the frame wants when it's rolled to that, and their sum.
pub data Choice { ceiling: Ceiling, wanted: List<u8>, power: Int }

// `last` is the last frame's ceiling. Each call of `wanted_at` is slow, so few ceilings are tried.
pub fn choose(last: Ceiling, limits: Limits, wanted_at: pure fn(Ceiling) -> List<u8>) -> Choice {
  claim result.wanted == wanted_at(result.ceiling)
  claim is_chosen(
    result.ceiling,
    last,
    limits,
    ceiling => wanted_at(ceiling).sum() <= limits.budget,
  )

  lowest = Ceiling(max(limits.lowest_ceiling, 85))
  highest = max(lowest, last.saturating_add(limits.recovery))
  var high = attempt(highest, wanted_at)
  if high.power <= limits.budget or highest == lowest { return high }

  if lowest < last < highest {
    kept = attempt(last, wanted_at)
    if kept.power <= limits.budget { return narrow(kept, high, limits.budget, wanted_at) }
    high = kept
  }

  low = attempt(lowest, wanted_at)
  if low.power <= limits.budget { narrow(low, high, limits.budget, wanted_at) } else { low }
}

fn attempt(ceiling: Ceiling, wanted_at: pure fn(Ceiling) -> List<u8>) -> Choice {
  claim result.ceiling == ceiling and result.is_from(wanted_at)

  wanted = wanted_at(ceiling)
  Choice { ceiling, power: power.total(wanted), wanted }
}

// Between a ceiling that fits and a higher one that doesn't, finds one that fits while the next
// doesn't. There always is one, even where a higher ceiling wants less power.
fn narrow(
  take fitting: Choice,
  take too_high: Choice,
  budget: Size,
  wanted_at: pure fn(Ceiling) -> List<u8>,
) -> Choice {
  require fitting.ceiling < too_high.ceiling, 0 <= fitting.power <= budget < too_high.power
  proved require fitting.is_from(wanted_at), too_high.is_from(wanted_at)

  claim result.is_from(wanted_at) and fitting.ceiling <= result.ceiling < too_high.ceiling
  claim result.power <= budget < wanted_at(result.ceiling + 1).sum()

  var low = fitting, high = too_high, guesses_left = 3
  while high.ceiling - low.ceiling > 1 {
    invariant low.is_from(wanted_at) and high.is_from(wanted_at)
    invariant old fitting.ceiling <= low.ceiling < high.ceiling <= old too_high.ceiling
    invariant 0 <= low.power <= budget < high.power
    decreases high.ceiling - low.ceiling

    // Power is usually close to a straight line, and then a guess or two finds the ceiling. Halving
    // takes over where it isn't.
    gap = Int(high.ceiling - low.ceiling)
    var step = gap / 2
    if guesses_left > 0 {
      guesses_left -= 1
      slope = (high.power - low.power).ceil_div(gap)
      step = max((budget - low.power) / slope, 1)
    }

    next = attempt(Ceiling(low.ceiling + step), wanted_at)
    if next.power <= budget { low = next } else { high = next }
  }

  low
}

spec fn Choice.is_from(self, wanted_at: pure fn(Ceiling) -> List<u8>) -> Bool {
  @wanted == wanted_at(@ceiling) and @power == @wanted.sum() and @power >= 0
}

pub spec fn lowest_allowed(limits: Limits) -> Ceiling { max(limits.lowest_ceiling, 85) }

pub spec fn highest_allowed(last: Ceiling, limits: Limits) -> Ceiling {
  Ceiling(max(Int(lowest_allowed(limits)), min(Int(last) + limits.recovery, 255)))
}

// Whether the rules allow this choice of ceiling, given which ones fit the budget.
pub spec fn is_chosen(
  ceiling: Ceiling,
  last: Ceiling,
  limits: Limits,
  fits: pure fn(Ceiling) -> Bool,
) -> Bool {
  (lowest, highest) = (lowest_allowed(limits), highest_allowed(last, limits))
  start = if lowest <= last <= highest and fits(last) { last } else { lowest }
  if fits(highest) {
    ceiling == highest
  } else if not fits(start) {
    ceiling == start
  } else {
    start <= ceiling < highest and fits(ceiling) and not fits(ceiling + 1)
  }
}
