// Chooses a frame's ceiling, from the power that it would want under each one that's tried.
import ./limits { Limits }
import ./rationing { Demand }
import ./rolloff { Ceiling }

// A ceiling, and what the frame asks of the lamps under it.
pub data Choice { ceiling: Ceiling, demand: Demand }

// `last` is the last frame's ceiling. Each call of `demand_at` is slow, so few ceilings are tried.
pub fn choose(last: Ceiling, limits: Limits, demand_at: pure fn(Ceiling) -> Demand) -> Choice {
  spec given_is_paid = demand_at(255).power <= limits.budget

  claim result.demand == demand_at(
    if given_is_paid and demand_at(result.ceiling).power > limits.budget {
      255
    } else {
      result.ceiling
    }
  )
  claim is_chosen(
    result.ceiling,
    last,
    limits,
    ceiling => given_is_paid or demand_at(ceiling).fits(limits.budget),
  )

  lowest = Ceiling(max(limits.lowest_ceiling, 85))
  highest = max(lowest, last.saturating_add(limits.recovery))
  var high = attempt(highest, demand_at)

  // A rolled frame can want more power than the given one, whose levels are enough to light it.
  if high.demand.power > limits.budget and highest < 255 {
    given = demand_at(255)
    if given.power <= limits.budget { return Choice { ceiling: highest, demand: given } }
  }

  if high.demand.fits(limits.budget) or highest == lowest { return high }

  if lowest < last < highest {
    kept = attempt(last, demand_at)
    if kept.demand.fits(limits.budget) { return narrow(kept, high, limits.budget, demand_at) }
    high = kept
  }

  low = attempt(lowest, demand_at)
  if low.demand.fits(limits.budget) { narrow(low, high, limits.budget, demand_at) } else { low }
}

fn attempt(ceiling: Ceiling, demand_at: pure fn(Ceiling) -> Demand) -> Choice {
  Choice { ceiling, demand: demand_at(ceiling) }
}

// Between a ceiling that fits and a higher one that doesn't, finds one that fits while the next
// doesn't. There always is one, even where a higher ceiling wants less power.
fn narrow(
  take fitting: Choice,
  take too_high: Choice,
  budget: Size,
  demand_at: pure fn(Ceiling) -> Demand,
) -> Choice {
  require fitting.ceiling < too_high.ceiling,
    fitting.demand.fits(budget),
    not too_high.demand.fits(budget)
  proved require fitting.is_from(demand_at), too_high.is_from(demand_at)

  claim result.is_from(demand_at) and fitting.ceiling <= result.ceiling < too_high.ceiling
  claim result.demand.fits(budget) and not demand_at(result.ceiling + 1).fits(budget)

  var low = fitting, high = too_high, guesses_left = 3
  while high.ceiling - low.ceiling > 1 {
    invariant old fitting.ceiling <= low.ceiling < high.ceiling <= old too_high.ceiling
    invariant low.demand.fits(budget) and not high.demand.fits(budget)
    decreases high.ceiling - low.ceiling

    // Power is usually close to a straight line, and then a guess or two finds the ceiling. Halving
    // takes over where it isn't.
    gap = Int(high.ceiling - low.ceiling)
    var step = gap / 2
    if guesses_left > 0 {
      guesses_left -= 1

      // A ceiling that fits only by the idling lamps' light has no power to spare.
      spent = min(low.demand.power, budget)
      slope = (high.demand.power - spent).ceil_div(gap)
      step = max((budget - spent) / slope, 1)
      prove step < gap by { quotient_bound(budget - spent, slope, gap) }
    }

    next = attempt(Ceiling(low.ceiling + step), demand_at)
    if next.demand.fits(budget) { low = next } else { high = next }
  }

  low
}

spec fn Choice.is_from(self, demand_at: pure fn(Ceiling) -> Demand) -> Bool {
  @demand == demand_at(@ceiling)
}

pub spec fn lowest_allowed(limits: Limits) -> Ceiling { max(limits.lowest_ceiling, 85) }

pub spec fn highest_allowed(last: Ceiling, limits: Limits) -> Ceiling {
  Ceiling(max(Int(lowest_allowed(limits)), min(Int(last) + limits.recovery, 255)))
}

// Whether the rules allow this choice of ceiling, given which ones fit the budget.
pub spec fn is_chosen(
  ceiling: Ceiling,
  last: Ceiling,
  limits: Limits,
  fits: pure fn(Ceiling) -> Bool,
) -> Bool {
  (lowest, highest) = (lowest_allowed(limits), highest_allowed(last, limits))
  start = if lowest <= last <= highest and fits(last) { last } else { lowest }
  if fits(highest) {
    ceiling == highest
  } else if not fits(start) {
    ceiling == start
  } else {
    start <= ceiling < highest and fits(ceiling) and not fits(ceiling + 1)
  }
}
