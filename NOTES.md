# Notes

## Open questions
- **When does the budget "force" a fast fade?** We take the strict reading: only when the lamps
  would exceed the budget even if all of them faded as fast as allowed, which takes a lowered
  budget. So when power is short, a new highlight waits for fading lamps to give theirs up. The
  other reading lets the highlight take that power at once, at the cost of a visible drop elsewhere.
- **Is a pixel that can't get dark enough one that "can't reach its intended brightness"?** We count
  those too, but apart from the ones that can't get bright enough.

## Rules that must always hold
1. The lamp levels never add up to more than the power budget.
2. No lamp fades faster than allowed unless the budget forces it, and then the lamps lose no more
   than they must.
3. When the budget has room, a lamp brightens at once to what the picture needs.
4. Every pixel that can't reach its intended brightness is counted, and no other is.
5. A pixel that isn't counted looks as it was meant to, however uneven the light behind it.
6. A still picture doesn't make the lamps pump: they settle, and stay there.
7. A frame that's refused changes nothing.
