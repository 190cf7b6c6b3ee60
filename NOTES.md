# Notes

## Rules that must always hold
README.md explains the terms. Each frame is first rolled to its ceiling, and the rules about lamps
and pixels are judged by the rolled frame unless they say otherwise.

1. **The budget.** The lamp levels never add up to more than the power budget.
2. **Fading.** A lamp is never dimmer than both its last level and its *settled level*, which is the
   level that it would get for this frame, budget and idle level with no fade limit. So a budget cut
   causes no flash. No lamp fades faster than allowed unless the budget can't pay for both that and
   the allowed fade. The levels then add up to exactly the budget, and no lamp rises.
3. **Enough light.** When the budget has room, a lamp brightens at once to what the picture needs,
   and a spot that's too bright for the lamps looks as bright as they can make it. While the ceiling
   is above the lowest allowed, only fading or weak lamps can clip a pixel.
4. **Nearest lamps first.** A lamp is only raised above the idle level for a spot that the nearer
   lamps couldn't light, and never for a zone over which its glow's table is all zeros, even its
   own. Where a rolled frame takes the given frame's levels, that's judged by the given frame. In
   the settled levels, no ring past the first gets power while any spot's nearer lamps go short. A
   spot is a sample of the light map, which may be in the zone next to a pixel's, but no lamp is
   raised for a pixel across a wall.
5. **The idle level.** No lamp is under the idle level, unless the budget can't pay for that as well
   as rule 2. The levels then add up to exactly the budget. No lamp is lowered for the light of
   idling neighbors.
6. **The ceiling** is never under the lowest allowed, and rises by no more than the recovery in a
   frame, unless it takes more to reach the lowest. If 255 fits, it rises by all that it may.
7. **No pumping.** Under a still picture and steady limits, the ceiling and the lamps settle, and
   stay there.
8. **The pixels.** Every pixel whose brightest channel can't reach its brightness in the frame as it
   was given is counted, and no other is. Those that can't get dark enough are counted apart from
   those that look too dim, whether they were rolled or are short of light. Those that look darker
   than in the rolled frame are also counted as clipped, and are fully open. A pixel that isn't
   counted looks as it was meant to, however uneven the light behind it, apart from the leak and the
   rounding that are described below.
9. **Rolling** never brightens a pixel, swaps the order of two brightnesses, or merges two that are
   three or more codes apart.
10. **Refusals.** A frame that's refused changes nothing, not even the ceiling. A panel or a glow
    that's over README.md's size limits is refused before its memory is taken.
11. **No panics.** No input makes the package panic, or its sums wrap.
12. **Callers' proofs.** A program outside the package can prove each rule that the package claims
    of showing a frame, by either call, with no hint or extra condition of its own.

## Other rules
- Lamps start at 0.
- The lamps of a ring that shine on a zone are raised by equal shares, however little they help. So
  the levels are enough, but not always the least that would do.
- White near an edge may take many lamps, if the budget has room for them. No sample is given extra
  light to make up for a weak one beside it, so a pixel between the two may be clipped.
- Each lamp first gets the lesser of its last level and its settled level. The rest of the power
  goes to fading light that the picture still wants, then to the rest of the fade, and last to
  brightening, dimmest lamps first.
- Power that's left over from an even cap goes, one level each, to the first lamps in row order.
- A ceiling that fits only by the idling lamps' light still wants its rolled frame's own levels,
  which share any power that idling leaves. That's so even if their light makes 255 fit too.
- If the last ceiling is allowed and no longer fits, and neither does the highest allowed, the next
  one is below the last, or else is the lowest.
- A rolled pixel isn't too dim if leak or rounding brings it back up to the brightness that it was
  given. Its other channels still follow the rolled frame.
- A pixel can't pass less than 1 / contrast of its light, rounded to a whole code, so under the
  strongest light, a halo of up to two codes can go uncounted. Leak in a pixel's other channels
  isn't counted, so pure red whose green and blue leak isn't.
- Under more than white's light, a pixel's steps are too coarse to hit every code, so it's rounded
  up, by at most three codes. That isn't counted either. The view stops at white.
- Gamma is a pure power law, of at least 1. It has no linear toe, as sRGB's does.
- Light that passes the screen's edge is lost, so edges and corners get less than the middle.
- Between the light map's samples, it's the gamma-encoded light that's interpolated, linearly.
- A glow is refused if a full grid of its lamps, however large, would make a code look four times as
  high (21 times white's light at gamma 2.2), or give over 4,112 times white's light.
- A panel that's too large, and is also empty or has a bad gamma or contrast, gets that other error.
  So does a bell that's too large, if its spread or strength isn't positive.
