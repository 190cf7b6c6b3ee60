# Notes

## Open questions
Does "the frame as given fits the budget" cover a frame that only the idling lamps' light makes fit?
It's read as no. Every ceiling fits such a frame either way, but its own levels are over the budget,
so a rolled frame doesn't take them. That only changes how the power that idling leaves is spent
while the ceiling recovers.

## Rules that must always hold
Each frame is first *rolled* to its ceiling, which changes nothing at 255. Rules 2, 3, 5 and 8, and
the other rules about lamps and pixels, are judged by the rolled frame. Where it takes the given
frame's levels, rule 8 is judged by that frame.

1. The lamp levels never add up to more than the power budget.
2. A lamp is never dimmer than both its last level and its *settled level*, which is the level that
   it would get for this frame, budget and idle level with no fade limit. So a budget cut causes no
   flash. No lamp fades faster than allowed unless the budget can't pay for both that and the
   allowed fade. The levels then add up to exactly the budget, and no lamp rises.
3. When the budget has room, a lamp brightens at once to what the picture needs. A spot that's too
   bright for the lamps still looks as bright as they can make it.
4. Every pixel whose brightest channel can't reach its brightness in the frame as it was given is
   counted, and no other is. Those that can't get dark enough are counted apart from those that look
   too dim, whether they were rolled or are short of light. Those that look darker than in the
   rolled frame are also counted as clipped, and are fully open.
5. A pixel that isn't counted looks as it was meant to, however uneven the light behind it, apart
   from the leak and the rounding that are described below.
6. Under a still picture and steady limits, the ceiling and the lamps don't pump: they settle, and
   stay there.
7. A frame that's refused changes nothing, not even the ceiling.
8. A lamp is only raised above the idle level for a spot that the nearer lamps couldn't light, and
   never for a zone over which its glow's table is all zeros, even its own. A spot is a sample of
   the light map, which may be in the zone next to a pixel's, but no lamp is raised for a pixel
   across a wall.
9. No input makes the package panic, or its sums wrap. A panel or a glow that's over README.md's
   size limits is refused before its memory is taken.
10. While the ceiling is above the lowest allowed, only fading or weak lamps can clip a pixel.
11. Rolling never brightens a pixel, swaps the order of two brightnesses, or merges two that are
    three or more codes apart.
12. The ceiling is never under the lowest allowed, and rises by no more than the recovery in a
    frame, unless it takes more to reach the lowest. If 255 fits, it rises by all that it may.
13. No lamp is under the idle level, unless the budget can't pay for that as well as rule 2. The
    levels then add up to exactly the budget. So the budget and the fade limit outrank the idle
    level. No lamp is lowered for the light of idling neighbors.
14. An idle level of 0 changes nothing.
15. In the settled levels, no ring past the first gets power while any spot's nearer lamps go short.

## Other rules
- Lamps start at 0, and a lamp's light and power are both in proportion to its level.
- A highlight is lit by its own zone's lamp first, and then by rings of lamps around it. The lamps
  of a ring that shine on the zone are raised by equal shares, however little they help. So the
  levels are enough, but not always the least that would do.
- A spot that all the lamps together couldn't light is lit for the brightest code that they could
  show there, and takes the same lamps and power as that code would. So white near an edge may
  take many lamps, if the budget has room for them. No sample is given extra light to make up for a
  weak one beside it, so a pixel between the two may be clipped.
- Each lamp first gets the lesser of its last level and its settled level. The rest of the power
  goes to fading light that the picture still wants, then to the rest of the fade, and last to
  brightening, dimmest lamps first. So when it's short, a new highlight waits for the fading lamps,
  and for those that are under the idle level.
- Wherever the power runs out, it caps the brightest lamps and spares the dim ones. Power that's
  left over from an even cap goes, one level each, to the first lamps in row order.
- If the budget can't pay for the idle level, each lamp idles at its even share of the budget.
- A ceiling that fits only by the idling lamps' light still wants its usual levels, which share any
  power that idling leaves.
- Where several ceilings fit while the next doesn't, the one that's taken needn't be the highest. If
  the last ceiling is allowed and no longer fits, it's one below that.
- A pixel's brightness is its brightest channel's. One that's clipped opens fully and keeps its hue.
- A rolled pixel isn't too dim if leak or rounding brings it back up to the brightness that it was
  given. Its other channels still follow the rolled frame.
- Leak in a pixel's other channels isn't counted, so pure red whose green and blue leak isn't.
- Rounding isn't counted either. Under more than white's light, a pixel's steps are too coarse to
  hit every code, so it's rounded up, by at most three codes. The leak is rounded to a whole code
  too, so under the strongest light, a halo of up to two codes can go uncounted.
- A pixel can't pass less than 1 / contrast of its light, rounded to a whole code. The view stops at
  white.
- Gamma is a pure power law, of at least 1. It has no linear toe, as sRGB's does.
- Light that passes the screen's edge is lost, so edges and corners get less than the middle.
- Between the light map's samples, the gamma-encoded light is interpolated linearly, unless there's
  a wall between them.
- A glow is refused if a full grid of its lamps, however large, would make a code look four times as
  high (21 times white's light at gamma 2.2), or give over 4,112 times white's light.
- A panel that's too large, and is also empty or has a bad gamma or contrast, gets that other error.
  So does a bell that's too large, if its spread or strength isn't positive.
