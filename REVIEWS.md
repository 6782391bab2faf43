# Reviews

## 2027-01-09, of 8ac2d7a

One bug, and four questions for the owner. Each input starts from the default study.

### The bug: a clearance can be refused without a word, and the trees that break it stay ranked

**Input.** At 390 × 800, tap "Edit street", type 1.75 in "Trunk to buried pipes", and tap "Done".

**Right answer.** The planner is told that 1.75 was refused and that 4.5 m still holds, as she is
if she types "1,8" there. README.md lets the page refuse 1.75. But SPEC.md excludes a tree that
breaks the entered clearances, and she has no reason to think that hers wasn't entered.

**What happened.** The sheet closes as it does for a good entry, and there's no message, then or on
reopening it. Twelve trees stay ranked, led by Wadi Parasol, whose roots reach 3.5 m. With 1.8, only
Barjeel Palm and Corniche Fan are left. A headroom of 3.25, a height limit of 3.5 and a block of 350
are dropped in the same way.

A laptop has a milder form. At 1280 × 800, click "Clearances ↓", type 3.25 in "Headroom under crown"
and press Enter. The field goes back to 2.4, and the reason is below the bottom of the window.

### For the owner to decide

README.md names the rule behind each of these, so they aren't counted as bugs.

1. **Are three moments an hour enough between tall buildings?** Choose December, just 09:00–10:00,
   135° on the southwest side, and both heights 200 m. The list says "Buildings already shade all of
   this sidewalk in your hours. Trees would add nothing." Yet the stage has buildings shading 0 m²
   from 09:14 to 09:26, and 75% of the sidewalk over the hour's 60 minutes. With both heights 60 m,
   45° on the southeast side and just 15:00–16:00, the list gives buildings 6.7%, and the stage's
   minutes average 24.5%. The page only warns of such errors near sunrise and sunset.
2. **Should the wall across the road exclude a tree?** Set the strip to 3 m, "By the curb", pipes to
   8 m, "Sidewalk to wall" to 3 m, the height limit to 20 m, the height across the road to 20 m and
   "Far curb to wall" to 0. That wall is 7.5 m from the trunks. Caravan Giant's crown and Diver's
   Fig's roots reach 8 m, yet both are ranked, and the page says "Caravan Giant fits." README.md
   admits this, but the page doesn't.
3. **Should moving the trunks warn about the pipes?** With a 4 m strip and pipes at 3.5 m, Wadi
   Parasol just fits. "By the curb" moves it 1.5 m, and it's still ranked, though pipes under the road
   would now be 2 m away. Only the closing notes say that the distance stays as entered.
4. **May a tree that needs a wide strip stand at its edge?** Copper Flame is excluded from a 1 m
   strip, where its trunk is 0.5 m from the paving. "By the sidewalk" on a 4 m strip is just as
   close, and there it leads with 80.8% from 11:00 to 14:00, with no warning on its row. The
   ticket's cases need it to be ranked.

### Smaller things

- Type 8 in "Sidewalk width" and, without Enter, click Wadi Parasol's star. The list reorders under
  the pointer, and nothing is starred until a second click.
- Earlier studies that differ only in the sidewalk's width read just alike in the menu.

### What was tried, and held

All of it was on the built site, in Chromium.

- 250 generated streets (1,228 rows), with limits, buildings, filters and all three places for the
  trunks, against a separate ray tracer. Every list, count of trees and water total matched, and
  with the page's formula for the sun, shade was within 0.4 points. An almanac's sun moved two of the
  streets by 3 to 5 points.
- Raising each building in steps never raised added shade, and moving the trunks changed neither the
  buildings' share nor the water.
- Lengths with commas, units, Arabic digits and exponents, and links that were cut short or altered.
- Back and Forward after a link, 30 earlier studies, double clicks, two tabs with one frozen, Undo
  after the other tab's edit, full storage and saved text that was cut short.
- Sorting the list, a drag that ends off the compass, and 360 px in the dark look. The largest
  street, with every hour and four finalists, turns in about 0.2 s a step.

## 2027-01-09, second review, of fb180c6

One more bug, and two more questions for the owner. The code is as it was for the review above, so
all of that still stands. Each input starts from the default study.

### The bug: scrolling with a finger overwrites the clearances, and trees that break them are ranked

**Input.** On a touch screen of 390 × 800, tap "Edit street", and enter 1.8 in "Trunk to buried
pipes". Only Barjeel Palm and Corniche Fan are left. Now scroll on toward "Buildings": put a finger
on the slider just under that field, three quarters of the way along and well clear of its knob, and
swipe straight up by 200 px. Tap "Done".

**Right answer.** The sheet scrolls, the pipes stay at 1.8 m, and the same two trees are listed. The
planner only scrolled, and SPEC.md excludes a tree whose roots break the clearance that she entered.
A swipe that starts on the field's label does just that.

**What happened.** The sheet scrolls, and the pipes become 7.7 m, while the same swipe carries the
number up under the sheet's heading. Twelve trees are ranked, and the page says "Wadi Parasol fits",
though its roots reach 3.5 m. The 7.7 is saved, and is there after a reload. There's no message and
no Undo, and the 1.8 isn't under "Earlier studies".

It's hard to avoid, since the length sliders span the sheet, which takes five swipes to get through.
In 20 runs from its top to its bottom, with each swipe starting at a random point in its lower right,
every run changed a setting. One made the block 224 m and the pipes 8.6 m, and another put a 177 m
building on this side. The sidebar of a tablet at 1180 × 820 does the same. So does the page itself:
scrolling past the list's sliders moved the age from 15 to 24, and set filters that left 6 trees.

This was seen with Chromium's emulated touch, and not on a real phone. A bare slider on an empty page
jumps in the same way there, so other browsers may differ.

### For the owner to decide

README.md names the rule behind each of these, so they aren't counted as bugs.

1. **Should crossing the road keep each building's distance from its curb?** README.md says
   "Buildings stay put", but only the heights are swapped. Choose the west side, and set "Height on
   this side" to 20 m. That building is 7 m from its curb. Set "Far curb to wall" to 40 m, and click
   Wadi Parasol. The hint says that it "would add 72.9% on the east side". After "Cross the road" it
   leads with that, and buildings shade 0.0%, as the building is now 40 m from its curb. Put it back
   at 7 m, and buildings shade 51.5%, Wadi Parasol is fourth with 43.0%, and Sabkha Feather leads.
   With "Far curb to wall" at 0, the hint offers a sidewalk where the wall stands at the curb. The
   page never says that the distances need entering again.
2. **Is the growth chart close enough between its 13 ages?** README.md's trial found 5 points, but it
   can be 10. Choose March, just 07:00–08:00, 90° on the north side, a sidewalk of 2 m and a strip of
   3 m, star Dhow Sail, and slide to 3 years. Its dot is at 85.6%, and its line passes at about 76%.
   The other 109 streets that were tried stayed under 5 points, at every age.

### Smaller things

- Printing drops content. On A4, the list's 11th tree is cut through and the 12th is missing. On
  Letter, the first page is nearly blank, and none of the fields for lengths is printed. Neither
  SPEC.md nor README.md promises printing.
- With the browser's storage blocked, the page works and says that it can't save. But once anything
  is changed, "Start over" is refused for want of "room", and only a reload starts again.

### What was tried, and held

All of it was on the built site, in Chromium. The shade and water weren't traced again.

- A good entry that's typed without Enter is kept by "Done", by a tap outside the sheet and by
  turning a tablet either way. Escape drops it. Playing the day doesn't disturb typing.
- "Copy link" on a plain-HTTP address, pasted back. Links with an added parameter or `#finalists`,
  and the page's own links with Back, a reload and a sorted list.
- Starring and removing a finalist by keyboard, 320 px wide, and the sheet on a phone on its side.
- A minute of playing the day on the largest street, with four finalists. Memory stays level.
