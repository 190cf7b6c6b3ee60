// Searches the ceilings that the limits allow for one that fits.
import ./fit { Demand, Trial }
import ./limits { Limits }
import ./rolloff { Ceiling }

// `last` is the last frame's ceiling. Each call of `demand_at` is slow, so few ceilings are tried.
pub fn search(last: Ceiling, limits: Limits, demand_at: pure fn(Ceiling) -> Demand) -> Trial {
  claim result.is_from(limits.budget, demand_at)
  claim is_chosen(
    result.ceiling,
    last,
    limits,
    ceiling => fit.fits(ceiling, limits.budget, demand_at),
  )

  budget = limits.budget
  lowest = Ceiling(max(limits.lowest_ceiling, 85))
  highest = max(lowest, last.saturating_add(limits.recovery))
  var high = Trial.new(highest, budget, demand_at)
  if high.fits or highest == lowest { return high }

  if lowest < last < highest {
    kept = Trial.new(last, budget, demand_at, given_is_over: true)
    if kept.fits { return narrow(kept, high, budget, demand_at) }
    high = kept
  }

  low = Trial.new(lowest, budget, demand_at, given_is_over: true)
  if low.fits { narrow(low, high, budget, demand_at) } else { low }
}

// Between a ceiling that fits and a higher one that doesn't, finds one that fits while the next
// doesn't. There always is one, even where a higher ceiling wants less power.
fn narrow(
  take fitting: Trial,
  take too_high: Trial,
  budget: Size,
  demand_at: pure fn(Ceiling) -> Demand,
) -> Trial {
  require fitting.ceiling < too_high.ceiling, fitting.fits, not too_high.fits
  proved require fitting.is_from(budget, demand_at), too_high.is_from(budget, demand_at)

  claim result.is_from(budget, demand_at) and fitting.ceiling <= result.ceiling < too_high.ceiling
  claim result.fits and not fit.fits(result.ceiling + 1, budget, demand_at)

  var low = fitting, high = too_high, guesses_left = 3
  while high.ceiling - low.ceiling > 1 {
    invariant old fitting.ceiling <= low.ceiling < high.ceiling <= old too_high.ceiling
    invariant low.fits and not high.fits
    invariant low.is_from(budget, demand_at) and high.is_from(budget, demand_at)
    decreases high.ceiling - low.ceiling

    // Power is usually close to a straight line, and then a guess or two finds the ceiling. Halving
    // takes over where it isn't.
    gap = Int(high.ceiling - low.ceiling)
    var step = gap / 2
    if guesses_left > 0 {
      guesses_left -= 1

      // A ceiling that fits only by the idling lamps' light has no power to spare.
      spent = min(low.all_ring_power, budget)
      slope = (high.all_ring_power - spent).ceil_div(gap)
      step = max((budget - spent) / slope, 1)
      prove step < gap by { quotient_bound(budget - spent, slope, gap) }
    }

    next = Trial.new(Ceiling(low.ceiling + step), budget, demand_at, given_is_over: true)
    if next.fits { low = next } else { high = next }
  }

  low
}

pub spec fn lowest_allowed(limits: Limits) -> Ceiling { max(limits.lowest_ceiling, 85) }

pub spec fn highest_allowed(last: Ceiling, limits: Limits) -> Ceiling {
  Ceiling(max(Int(lowest_allowed(limits)), min(Int(last) + limits.recovery, 255)))
}

// Whether the rules allow this choice of ceiling, given which ones fit the budget.
pub spec fn is_chosen(
  ceiling: Ceiling,
  last: Ceiling,
  limits: Limits,
  fits: pure fn(Ceiling) -> Bool,
) -> Bool {
  (lowest, highest) = (lowest_allowed(limits), highest_allowed(last, limits))
  start = if lowest <= last <= highest and fits(last) { last } else { lowest }
  if fits(highest) {
    ceiling == highest
  } else if not fits(start) {
    ceiling == start
  } else {
    start <= ceiling < highest and fits(ceiling) and not fits(ceiling + 1)
  }
}
