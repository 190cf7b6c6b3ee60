// Why there's only one way for the lamps to settle.
part of even_cap

// Lamps that start at or below their settled levels, and are raised evenly, end at those levels.
pub proof fn even_share_is_settled(wanted: [u8], budget: Int, settled: [u8], levels: [u8]) {
  require is_settled(wanted, budget, settled), levels.size == wanted.size, levels.sum() <= budget
  require every i in 0..levels.size { levels[i] <= wanted[i] }
  require every i in 0..levels.size {
    if levels[i] < wanted[i] {
      levels.sum() == budget
        and every j in 0..levels.size { levels[j] <= settled[j] or is_not_ahead(levels, j, i) }
    }
  }

  claim levels == settled

  // Both shares are even, so if one lamp is above its settled level, none is below. The totals then
  // leave no room for a difference either way.
  if any j in 0..levels.size { levels[j] > settled[j] } {
    sums_keep_order(settled, levels)
  } else {
    sums_keep_order(levels, settled)
  }
}

pub proof fn paid_levels_settle(wanted: [u8], budget: Size) {
  // `settled_levels` is code, so its list has a limit. A caller's proof doesn't infer that.
  require wanted.size <= Size.max_items()

  claim if wanted.sum() <= budget { settled_levels(wanted, budget) == wanted }
}

pub proof fn sums_keep_order(less: [u8], more: [u8]) {
  require less.size == more.size, every i in 0..less.size { less[i] <= more[i] }
  decreases less.size

  claim less.sum() <= more.sum()
  claim less.sum() < more.sum() or every i in 0..less.size { less[i] == more[i] }

  if less.size > 0 {
    sums_keep_order(less[..less.size - 1], more[..less.size - 1])
  }
}
