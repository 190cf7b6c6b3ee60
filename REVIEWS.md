# Reviews
The owner has decided cases 1 to 12. The rules have changed for 1, 5 and 8, and for walls in 7, so
the figures there are those of the time. The others stand.

## 2027-01-09, after the idle level
**No bug was found.** Six cases below follow the written rules, but could hurt a user.

### What was tried
All of it went through a built caller that added the package as README.md says.
- 7,217 random clips (36,085 frames), checked against the budget, fade, idle, count and hue rules,
  the ceiling's bounds, and floating-point light. They had lopsided tables with holes, gammas from 1
  to 4, contrasts from 1 up, limits that changed in every frame, budgets within 2 of the idle
  level's cost, and a refused frame before each good one. The 4,352 that were then held still
  settled.
- 1,800 frames at idle level 0 matched the code from before the idle level, and a run on one core.
- Glows that reach across the whole screen took under 1 s for a 4K frame. 8,192 x 8,192 lamps took
  7 s at most, and 65,536 x 4,096 pixels took 5.3 GiB, frame included. Bad panels were refused.
- 63,000 random bells. They miss README.md's tolerances only at strengths under 0.005, where a
  table has too few whole numbers: `Glow.bell(0.1, 0.0011, 1)` is 11% too strong.

### For the owner to decide
Unless a case says otherwise, the panel is 960 x 540 pixels and 32 x 18 lamps at gamma 2.2, the glow
is `Glow.bell(0.6, 2.0)`, the frame is black, the fade is 255 and the dimmer is new.

1. **On a short budget, white near an edge can look darker than gray, and dim the whole picture.**
   NOTES.md gives it every lamp that helps at all, and the even cap then takes the power from the
   nearest ones.
   - With `Glow.bell(2.0, 2.0)` at budget 5,000, a pixel of 160 at (5, 5) looks 160, for 1,980.
     A white one takes all 5,000, and looks 135.
   - It's worse with a faint tail, as a measured table may have. Pad the usual bell's table to a
     reach of 31, and raise its zeros to 1. At budget 20,000, a white 120 x 120 box at (420, 210)
     looks white, and takes 5,976. Add one white pixel at (5, 5): all 576 lamps go to 34 or 35, the
     box looks 146, and the pixel 101. Alone, a pixel of 200 there looks 200, and takes 867. With a
     lowest ceiling of 85, the box and the pixel both look 205.

   Is white near an edge still worth its power when the budget can't pay for it?
2. **When idling takes the whole budget, one highlight darkens every shadow, for no gain.** At
   budget 4,608, idle level 8 and a lowest ceiling of 85, a flat gray of 16 looks 16. Add one white
   pixel at (465, 255): the ceiling drops to 85, and the gray looks 6 everywhere. Every lamp is at 8
   and the pixel looks 73, just as with no roll-off, where the gray stays 16. Budget 4,000 drops it
   to 6 too. README.md says that "the shadows are left alone", but the formula spares only the codes
   up to about (3 x ceiling - 255) / 2. Should it roll when that frees no power?
3. **A lamp can be under the idle level,** which the ticket rules out. Both ways are open questions
   in NOTES.md, and both happen as it says. On the ticket's four lamps, black at budget 40 and idle
   level 16 gets 10, 10, 10, 10. After 100, 0, 0, 0, black at budget 100, fade 8 and idle level 16
   gets 92, 3, 3, 2, though the budget could pay for 52, 16, 16, 16.
4. **After a scene cut on a spent budget, the new scene waits for the old one's lamps.** At budget
   20,000, fade 8, a lowest ceiling of 85 and recovery 4, show the left half white, and then a gray
   of 200 from column 600 on. Pixel (800, 270) looks 84, 112, 136, 154, 171 and 180, while the lamps
   behind black hold the power. At fade 0 with no roll-off, it stays black for good. Should a fade
   be hurried for a new picture?
5. **The ceiling can stay low for good, though the picture fits at 255.** Take 480 x 270 pixels,
   `Glow.bell(1.5, 2.0)`, fade 8, a lowest ceiling of 85 and recovery 4. Draw a 204 x 107 box of 149
   at (86, 161), and then a 118 x 47 box of 198 at (237, 106). At budget 22,232, the ceiling is 255
   and no pixel is too dim. After one frame at budget 0 and 300 more at 22,232, it's 212, and 5,546
   are too dim. Of 1,505 random pictures, 10 had such a budget. Should the ceiling keep rising
   when a higher one fits?
6. **A pixel beside an unlit sample is clipped with power to spare.** Take 8 x 1 pixels and 2 x 1
   lamps at gamma 1, with a table of one sample to a zone and a reach of 1, whose only light is 4096
   on the zone to the right. At budget 510, a flat 100 looks 0, 0, 13, 37, 63, 87, 100, 100, and
   takes 100. White shows that the fifth and sixth pixels could reach 159 and 223. They are counted.
   Should a sample get extra light for a weak one beside it?

## 2027-01-09, a second look
**No bug was found.** Six more cases are for the owner. In 7 and 8, a sentence of NOTES.md or
README.md promises more than the package does, though it follows their more exact rules.

### What was tried
- 5,996 random frames gave the same answers with AVX-512, without it, with every guard kept, in
  JavaScript and in Wasm. So did a copied dimmer, channels in another order, an `Output` that other
  panels had used, and a view that was fed back as the frame. ARM couldn't be built here.
- Eight dimmers on eight Python threads answered as they did one at a time.
- Moving objects, every gray in turn, frames made from the light of known lamps, and the view
  against an unsampled Gaussian. These gave the cases below.
- An 8K frame at idle level 0 takes as long as before the idle level, on one core and on four.
- Wide and long-tailed glows on up to 32,400 lamps took 10 s at most for a rolled 4K frame. The
  largest light maps took 2.3 to 3.6 GiB besides their frames. On 8,192 x 8,192 lamps, a rolled
  frame took 29 s.
- README.md's example as a release, and the demo, with its picture and bad paths.

### For the owner to decide
The panel, the glow and the other defaults are those of the first review.

7. **Lamps that cast no light on a spot's zone still light up for it, once a zone has several
   pixels.** A pixel's light is blended from four samples, and each is lit in full, even one in the
   next zone that counts for 2%. Rule 8 of NOTES.md holds for the samples' zones, but not for the
   pixel's. This is the closest to a bug, since it's the symptom of an earlier ticket's second
   fault.
   - Take that ticket's 5 x 5 lamps, and its table of one sample to a zone, with the rows
     0, 1024, 0 / 0, 2048, 0 / 0, 1024, 0. On 5 x 5 pixels at budget 765, a white pixel in the
     middle takes three lamps and looks white. On 150 x 150 pixels, one at (75, 75) takes eight, at
     95 or 96, and looks 164. Five of them have only zeros over its zone.
   - Take walled zones: 8 samples to a zone, a reach of 0 and 4096 throughout. A white 30 x 30 box
     at (450, 240) fills just one zone, but takes nine lamps at 255. At budget 255, it looks 93.

   Should a pixel be lit only from its own zone's samples?
8. **A picture that the idling lamps show exactly is still rolled.** With `Glow.bell(1.0, 2.0)`,
   budget 4,608 and idle level 8, show a gray of 16 with one pixel of 68 at (465, 255). It looks 68,
   and no pixel is too dim. With a lowest ceiling of 85, the lamps are the same, but the ceiling is
   101 and the pixel looks 39. At budget 4,000 it's 68 and 38, though README.md says that a picture
   is then "rolled only as far as the lamps' even shares need". Unlike in case 2, nothing was
   clipped. Should a ceiling fit when the idling lamps' light is enough for it?
9. **A picture can want several times the power that would show it.** On 256 x 144 pixels, make each
   pixel the gray that the lamp in column 15, row 8 would show there at 255, rounded down. That lamp
   alone would light it, but it wants 687, and at budget 255 its peak of 239 looks 117. With
   `Glow.bell(2.0, 2.0)`, it wants 1,485. README.md says that thrift isn't proved. Is this too much?
10. **Near an edge, one code more can make the lamps jump.** A pixel of 253 at (20, 5) takes four
    lamps, and one of 254 takes nine, and its halo grows from 11,440 pixels to 17,909. With
    `Glow.bell(1.0, 2.0)`, flat grays of 240, 241, 244 and 245 put the lamp in column 28, row 14 at
    112, 233, 231 and 117. It makes that jump under a still white too, as the ceiling recovers by 1
    a frame. Should a lamp that adds so little be raised as far as its ring?
11. **With less than one level to a lamp, the top of the screen gets all the power.** At budget
    12,000 and fade 1, show a white 240 x 240 box at (360, 150), and then a flat gray of 16. The
    bottom two thirds are black, and the gray wipes down over five frames. At budget 300, a
    120 x 20 box of 100 at (420, 450) looks 100. At idle level 8 it's black for good, while the top
    300 lamps idle behind black. Should the leftover levels be spread, or go to the picture first?
12. **The screen's rim is darker than the view says, and isn't counted.** Beyond the outermost
    samples, the light is taken to stay level, though it's still falling. A flat gray of 160 looks
    160 in the view, with none too dim. Under the Gaussian itself, the corner pixel would look 151.
    With one sample to a zone it would look 106, and the top row 130. Mid-screen is within a code.
    Should the light map have samples past the edge?
