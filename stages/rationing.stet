// Pays for a picture's rings of lamps in order, nearest first, until the budget runs out.
import ./even_cap { Span, is_within, share, total }
import ./idling { idle_levels, paid_idle, with_idle }
import ./limits { Limits }

// `rings` is a picture's levels after the first ring of lamps, and after each later one.
//
// The idling lamps and the first ring are wanted whatever they cost. Later rings add less light for
// their power, so they're paid for in order, and the one where the budget ends shares what's left.
pub fn ration(rings: [List<u8>], limits: Limits) -> List<u8> {
  require rings.size >= 1
  proved require only_rise(rings)

  claim is_rationed(rings, result, limits) and is_within(idle_levels(result.size, limits), result)

  var paid = with_idle(rings[0], limits)
  if total(paid) > limits.budget { return paid }
  for ring in 1..rings.size {
    invariant paid == with_idle(rings[ring - 1], limits) and paid.sum() <= limits.budget

    next = with_idle(rings[ring], limits)
    if total(next) > limits.budget {
      spans = List.filled_by(paid.size, i => Span { low: paid[i], high: next[i] })
      return share(spans, limits.budget)
    }

    paid = next
  }

  paid
}

pub spec fn only_rise(rings: [List<u8>]) -> Bool {
  every later in 0..rings.size {
    every i in 0..later { is_within(rings[i], rings[later]) }
  }
}

// Each ring is paid for in full, or else nothing past it is wanted.
pub spec fn is_rationed(rings: [List<u8>], wanted: [u8], limits: Limits) -> Bool {
  picture = rings.last() else return false
  serves_picture_and_idle(picture, wanted, limits) and every levels in rings {
    (wanted.sum() <= limits.budget and is_within(levels, wanted))
      or is_within(wanted, with_idle(levels, limits))
  }
}

// Lamps are wanted only for the picture or to idle, and get all that those ask unless that spends
// the budget.
pub spec fn serves_picture_and_idle(picture: [u8], wanted: [u8], limits: Limits) -> Bool {
  wanted.size == picture.size
    and (every i, level in wanted {
      paid_idle(wanted.size, limits) <= level <= max(picture[i], limits.idle_level)
    })
    and (wanted.sum() >= limits.budget
      or every i, level in wanted { level == max(picture[i], limits.idle_level) })
}
