// Decides whether a ceiling fits the budget, and which levels the lamps want under it.
import ./choose { Chooser }
import ./even_cap { is_within, total }
import ./idling { idle_levels, with_idle }
import ./light_map { Grid }
import ./limits { Limits }
import ./rationing
import ./rolloff { Ceiling }

// What one picture asks of the lamps, idling lamps included.
pub data Demand {
  // Its levels, once the rings past the first are held to the power that's left.
  paid_ring_levels: List<u8>,
  // The power that it would take with all the rings.
  all_ring_power: Size,
  // Whether that's over the budget, but the idling lamps alone give all the light that's needed.
  is_met_by_idling: Bool,
}

// `needs` is the light that the picture needs at each sample.
pub fn Demand.new(grid: Grid, chooser: Chooser, needs: [u32], limits: Limits) -> Demand {
  require needs.size == grid.sample_count(), needs.size == chooser.full.size
  proved require chooser.is_for(grid)

  spec by_ring = chooser.levels_by_ring(grid, needs)
  spec picture = by_ring[by_ring.size - 1]

  claim result.all_ring_power == with_idle(picture, limits).sum()
  claim if result.all_ring_power <= limits.budget {
    result.paid_ring_levels == with_idle(picture, limits)
  }

  claim rationing.is_rationed(by_ring, result.paid_ring_levels, limits)
  claim is_within(idle_levels(grid.lamp_count(), limits), result.paid_ring_levels)
  claim result.is_met_by_idling
    == (result.all_ring_power > limits.budget and idling_meets(grid, needs, limits))

  rings = chooser.levels_by_ring(grid, needs)
  all_rings = with_idle(rings[rings.size - 1], limits)
  all_ring_power = total(all_rings)
  if all_ring_power <= limits.budget {
    return Demand { paid_ring_levels: all_rings, all_ring_power, is_met_by_idling: false }
  }

  // The levels are chosen as if no lamp idled, so they can ask for light that's already there.
  is_met_by_idling = limits.idle_level > 0
    and choose.meets_needs(grid, idle_levels(grid.lamp_count(), limits), needs)
  Demand { paid_ring_levels: rationing.ration(rings, limits), all_ring_power, is_met_by_idling }
}

// How a frame fares under one ceiling.
pub data Trial {
  ceiling: Ceiling,
  fits: Bool,
  // The power that the rolled frame would take with all the rings.
  all_ring_power: Size,
  // The levels to light it with. They're its own, unless only the given frame's are paid for.
  paid_ring_levels: List<u8>,
}

// `demand_at` gives the demand of the frame once it's rolled to a ceiling. It's slow, so a caller
// who knows that the frame as it was given is over the budget can say so, and save a call.
pub fn Trial.new(
  ceiling: Ceiling,
  budget: Size,
  demand_at: pure fn(Ceiling) -> Demand,
  given_is_over: Bool = false,
) -> Trial {
  proved require if given_is_over { demand_at(255).all_ring_power > budget }

  claim result.ceiling == ceiling and result.is_from(budget, demand_at)

  Demand { paid_ring_levels, all_ring_power, is_met_by_idling } = demand_at(ceiling)
  if all_ring_power <= budget {
    return Trial { ceiling, fits: true, all_ring_power, paid_ring_levels }
  }

  // A rolled frame can want more power than the given one, whose levels are enough to light it.
  if ceiling < 255 and not given_is_over {
    given = demand_at(255)
    if given.all_ring_power <= budget {
      return Trial { ceiling, fits: true, all_ring_power, paid_ring_levels: given.paid_ring_levels }
    }
  }

  Trial { ceiling, fits: is_met_by_idling, all_ring_power, paid_ring_levels }
}

// The three ways for a ceiling to fit.
pub spec fn fits(ceiling: Ceiling, budget: Int, demand_at: pure fn(Ceiling) -> Demand) -> Bool {
  demand_at(ceiling).all_ring_power <= budget
    or demand_at(255).all_ring_power <= budget
    or demand_at(ceiling).is_met_by_idling
}

// Whether a trial tells the truth about its ceiling.
pub spec fn Trial.is_from(self, budget: Int, demand_at: pure fn(Ceiling) -> Demand) -> Bool {
  (rolled, given) = (demand_at(@ceiling), demand_at(255))
  takes_given = given.all_ring_power <= budget < rolled.all_ring_power
  @fits == fits(@ceiling, budget, demand_at)
    and @all_ring_power == rolled.all_ring_power
    and @paid_ring_levels
      == if takes_given { given.paid_ring_levels } else { rolled.paid_ring_levels }
}

// Whether there are idling lamps, and they alone give every sample its need.
pub spec fn idling_meets(grid: Grid, needs: [u32], limits: Limits) -> Bool {
  idle = idle_levels(grid.lamp_count(), limits)
  limits.idle_level > 0
    and every at, need in needs { need <= grid.light(idle, grid.glow.reach, at) }
}
