# Reviews

## 2027-01-09, of 8ac2d7a

One bug, and four questions for the owner. Each input starts from the default study.

### The bug: a clearance can be refused without a word, and the trees that break it stay ranked

**Input.** At 390 × 800, tap "Edit street", type 1.75 in "Trunk to buried pipes", and tap "Done".

**Right answer.** The planner is told that 1.75 was refused and that 4.5 m still holds, as she is
if she types "1,8" there. README.md lets the page refuse 1.75. But SPEC.md excludes a tree that
breaks the entered clearances, and she has no reason to think that hers wasn't entered.

**What happened.** The sheet closes as it does for a good entry, and there's no message, then or on
reopening it. Twelve trees stay ranked, led by Wadi Parasol, whose roots reach 3.5 m. With 1.8, only
Barjeel Palm and Corniche Fan are left. A headroom of 3.25, a height limit of 3.5 and a block of 350
are dropped in the same way.

A laptop has a milder form. At 1280 × 800, click "Clearances ↓", type 3.25 in "Headroom under crown"
and press Enter. The field goes back to 2.4, and the reason is below the bottom of the window.

### For the owner to decide

README.md names the rule behind each of these, so they aren't counted as bugs.

1. **Are three moments an hour enough between tall buildings?** Choose December, just 09:00–10:00,
   135° on the southwest side, and both heights 200 m. The list says "Buildings already shade all of
   this sidewalk in your hours. Trees would add nothing." Yet the stage has buildings shading 0 m²
   from 09:14 to 09:26, and 75% of the sidewalk over the hour's 60 minutes. With both heights 60 m,
   45° on the southeast side and just 15:00–16:00, the list gives buildings 6.7%, and the stage's
   minutes average 24.5%. The page only warns of such errors near sunrise and sunset.
2. **Should the wall across the road exclude a tree?** Set the strip to 3 m, "By the curb", pipes to
   8 m, "Sidewalk to wall" to 3 m, the height limit to 20 m, the height across the road to 20 m and
   "Far curb to wall" to 0. That wall is 7.5 m from the trunks. Caravan Giant's crown and Diver's
   Fig's roots reach 8 m, yet both are ranked, and the page says "Caravan Giant fits." README.md
   admits this, but the page doesn't.
3. **Should moving the trunks warn about the pipes?** With a 4 m strip and pipes at 3.5 m, Wadi
   Parasol just fits. "By the curb" moves it 1.5 m, and it's still ranked, though pipes under the road
   would now be 2 m away. Only the closing notes say that the distance stays as entered.
4. **May a tree that needs a wide strip stand at its edge?** Copper Flame is excluded from a 1 m
   strip, where its trunk is 0.5 m from the paving. "By the sidewalk" on a 4 m strip is just as
   close, and there it leads with 80.8% from 11:00 to 14:00, with no warning on its row. The
   ticket's cases need it to be ranked.

### Smaller things

- Type 8 in "Sidewalk width" and, without Enter, click Wadi Parasol's star. The list reorders under
  the pointer, and nothing is starred until a second click.
- Earlier studies that differ only in the sidewalk's width read just alike in the menu.

### What was tried, and held

All of it was on the built site, in Chromium.

- 250 generated streets (1,228 rows), with limits, buildings, filters and all three places for the
  trunks, against a separate ray tracer. Every list, count of trees and water total matched, and
  with the page's formula for the sun, shade was within 0.4 points. An almanac's sun moved two of the
  streets by 3 to 5 points.
- Raising each building in steps never raised added shade, and moving the trunks changed neither the
  buildings' share nor the water.
- Lengths with commas, units, Arabic digits and exponents, and links that were cut short or altered.
- Back and Forward after a link, 30 earlier studies, double clicks, two tabs with one frozen, Undo
  after the other tab's edit, full storage and saved text that was cut short.
- Sorting the list, a drag that ends off the compass, and 360 px in the dark look. The largest
  street, with every hour and four finalists, turns in about 0.2 s a step.
