# Trees That Shade the Sidewalk

A catalog of sixteen made-up street trees, ranked by the shade that each would add to one Emirati
sidewalk at the hours when people walk there. It's a web page with no server, written in Stet.
Stet's pages are experimental, and this one has only been tried in Chromium.

    stet run --watch    # serves it at http://127.0.0.1:8080
    stet test           # runs the tests, some of which need Chromium
    stet prove          # proves the claims
    stet release        # writes the site to site/dist

## Using it

1. Choose the hours, the month and the city. Turn the street, pick a side of the road, and enter
   its widths, where the trunks stand, its clearances and the heights of its buildings.
2. Slide the years to grow the trees, and narrow the list by water, salt and root space.
3. Click a tree to see its shade, and play the day. Only the teal shade counts for the tree.
4. Star up to four finalists, to compare their shaded sidewalk and their water for the block. A
   card warns of a crown that's still too low, and of a crowded row.

"Room to grow" says why each excluded tree doesn't fit. Your work is saved in the browser, and
"Copy link" puts it in a link. A study that's replaced is kept under "Earlier studies".

## The rules, and how each is checked

The rules are in site/src/rules. The proofs take the catalog's figures and the study's settings as
given, and don't rule out a crash. Reading what's typed is only tested, and an entry that's refused
leaves the old value in force.

**Shade is averaged over three moments in each chosen hour.** It's proved that these are 10, 30 and
50 minutes past, once each, in the chosen city and month, leaving out just those when the sun is
under one degree high. The list's and the cards' percentages and areas are proved to be the average
over those moments, out of the whole sidewalk. No figure covers the minutes in between, so an hour's
figure can be ten points or more out near sunrise or sunset, or between tall buildings. The sun's
position is only tested, to a quarter of a degree of an almanac's formula, in every city and month
at every minute from 06:00 to 19:00.

**Only shade on the sidewalk counts, and overlapping shadows count once.** The sidewalk is divided
into 10 cm squares. It's proved that a tree's added shade is the number of those that at least one
crown shades and no building does. The buildings' squares and the tree's are proved to add up to
those in any shade, and never to more than the sidewalk. Finding the squares that a crown or a wall
shades is only tested, against rays traced on generated streets.

**A taller building never raises a tree's added shade,** and never lowers the total. That's proved,
and so is that with both heights at 0, a tree keeps every square that its crowns shade. The two
heights are proved to change no exclusion, count of trees or water total. "Far curb to wall" is
proved to change no count or water total, and no clearance but the wall's.

**"Buildings already shade all"** is proved to mean every square, at every minute of the chosen
hours when the sun is up. It's proved that "the sun reaches it in between" is given just when they
shade every square at the moments that are counted, and miss one at some other minute. "The sun is
down in all of your hours" is proved to go by every minute too.

**Crossing the road** is proved to move the sidewalk to the opposite side and swap the two heights.
Where there are buildings, and the new "Sidewalk to wall" would be 0 to 10 m, it's proved to keep
each wall as far from its own curb. Otherwise it's proved to keep both distances as entered, and it
never changes anything else. Crossing twice is proved to give back the same street, and choosing a
side twice to be the same as once. That the buttons cross, and that the slider and the compass
don't, is only tested. So are the notices, and that the hint's figure is the one that the list then
shows.

**The trunks** are proved to stand 0.5 m from the chosen edge of a strip that's over 1 m wide, and
otherwise in its middle. It's proved that both walls are measured from there, and that resizing the
street or crossing the road keeps the choice. Moving them is proved to change no other clearance, no
row's count, spacing or water, and nothing that buildings alone shade. That shade is cast from there
is only tested, against traced rays, and so is where the trunks are drawn.

**A tree whose mature roots or crown would break a clearance is excluded at every age.** It's proved
that a tree is ranked, once, exactly when it meets all five clearances at full size and passes the
filters. An excluded tree is proved to get no figures, and to have just the clearances that it
breaks as its reasons. Their wording and numbers are only tested.

It's also proved that a tree that fits never grows past either wall, the height limit or the entered
distance to the pipes, and that the wall's clearance goes by the nearer wall. The pipes' distance
doesn't follow the trunks when they move. A young crown may hang below the headroom. The age at
which it first clears is proved to be right, and the warning of a low crown to apply at just the
ages before.

**The filters** are proved to pass a tree exactly when, at full size, it needs no more water or soil
than is allowed, and tolerates at least the chosen salt. One that passes never drinks more than the
limit at any age.

**Water totals use the whole number of trees that fit the block.** It's proved that the trees' plots
fit the block and one more wouldn't, that the row is centered to within 10 cm, and that the daily
total is that count times one tree's water at the chosen age. A tree's size and water are proved to
start at a sapling's, never to fall, and to reach the catalog's figures at full size. The curve in
between is only tested, for every species at every age. So are the water for a year and for a square
meter of shade, by examples.

**A row is crowded** exactly when it has two or more trees and a mature crown would pass the next
trunk. That's proved, and so is that it can only happen with a fixed spacing. The spacing that's
advised is proved to be half the crown's width, rounded up to a tenth, to be one that can be
entered, and to end the crowding.

**The ranking** is proved to put more added shade first, and less water first between equals. Among
two or more finalists that aren't excluded, each badge is proved to go to just the best of those
that give shade, and ties share it. Places and badges go by the squares that were counted, so two
trees that show the same percentage may not be tied. A finalist that adds under 0.05% wins no badge,
and keeps none from the others. That those are just the ones that show as 0.0% is only tested.

**The trees and the sidewalk's shade in a drawing** are proved to be counted as the ranking would
count them for that sun. Drawing them is only tested. So are the shade on the road, where a wall's
shadow is drawn, and whether a person stands in the sun.

**A saved study or a link** is checked as it's read, and refused if a value is out of range, or if
it has over four finalists or one of them twice. A link has no checksum, so one that's altered but
still reads is opened, with the default for any setting that's missing.

**A study that's replaced can be opened again.** It's proved that adding a study to the earlier ones
puts it first and drops no other. That a link, Start over, Undo and reopening each add the study that
they replace is only tested, on shuffled moves in two tabs.

Everything that the page shows is only tested, and so are saving, links, and that each view gives
the rules the planner's current choices. Some page tests compare its shade with figures from a
separate ray-tracing calculation. site/src/readback.tests works each setting in six shuffled orders,
and after each change compares the page's figures, charts and drawings with what the rules give. A
new figure or setting should be added there. A new control also belongs in site/src/state.tests,
which checks that each changes just its own setting, even in a tab that missed another's save.

Figures line up across cards that stand side by side, which is tested at eight widths. A name in the
list wraps, and is never cut off. No finalist has the color of shade or water: they're orange, black
(white in the dark look), green and pink. Every amount is written by site/src/words.stet, with
commas, and a no-break space before its unit.

## Sliders and entries

- A scroll changes no setting, wherever on a slider it starts. A finger sets a slider by a tap, or
  once it has gone 12 px, and more sideways than up or down. One that sets off up or down sets
  nothing until it's lifted. That's tested on every slider, with Chromium's emulated touch and not
  on a real phone. A touch that only stops a moving page isn't taken for a tap, which no test
  covers. A new slider should be drawn by site/src/views/slider.stet.
- An entry is taken or refused when its field is left in any way, even by closing the sheet. Only
  Escape drops it. Anything that isn't a length in range is refused, including an empty field, and
  "1,8" in a language that writes 1.8.
- A refusal brings up a notice, which names the field, its range and the length that holds. It stays
  until it's dismissed, that field is given a good length, or another entry is refused. That it's in
  the window is tested for fourteen ways of leaving a field.

## Where the trunks stand

- "By the curb" is 0.5 m from the strip's edge on the road's side, "By the sidewalk" is 0.5 m from
  its other edge, and "Middle" is the default. On a strip of 1 m or less all three are the middle.
- The choice is for every species. It's kept on a narrow strip, and when the strip is resized, the
  street is turned or the road is crossed.
- Shade is cast from where the trunks stand, and every drawing but the compass has them there.
- Moving them never changes what buildings alone shade, or a row's count, spacing or water.
- The wall's clearance is measured from where they stand, since no mature crown or root may pass
  either wall. So "By the sidewalk" can exclude a tree that fits in the middle, and "By the curb"
  can admit one that doesn't.
- The other four clearances don't depend on the choice. A strip is judged by its whole width, even
  with the trunks at its edge. "Trunk to buried pipes" is taken as entered, so a planner who moves
  the row nearer to a pipe has to enter the new distance.
- The wall's clearance goes by the nearer wall, whatever its height, and by this side's on a tie. So
  "Far curb to wall" can exclude a tree. When the wall across the road is the nearer, the reason
  names it, and "Room to grow" marks it and doesn't blame this side's.
- Saving, links, Undo and earlier studies carry the choice, and "Earlier studies" names it unless
  it's "Middle". Studies and links from before there was a choice open with "Middle".

## Buildings

- Each side of the road is one unbroken wall of even height, from 0 to 200 m, that runs far past
  both ends of the block. This side's stands where "Sidewalk to wall" says. The other is 0 to 60 m
  beyond the far curb of a road that's always 7 m wide. So gaps, side streets, arcades and a mix of
  heights are left out, and buildings' shade may be overstated near a corner.
- Buildings shade a square when the line from its center to the sun meets either wall below its top,
  at the same moments as for trees. Their heights change no exclusion, count of trees or water
  total.
- A tree is credited with just the squares that a crown shades and no building does, as a share of
  the whole sidewalk. That drives the ranking, the badges, the water per m², the charts and the hint
  to cross the road. The stage's figure for the road is still all of the crowns' shade there.
- Every square counts once, so the buildings' share and a tree's add up to the share in any shade,
  which is never over 100%. Each is rounded by itself, so what's shown may not quite add up.
- Raising a building never raises a tree's added shade, and never lowers the total. With both heights
  at 0, every figure, place and exclusion is what the trees alone give.
- The list says that buildings shade all of the sidewalk only if they miss no square at any minute
  of the chosen hours, from :00 to :59, when the sun is at least one degree high. If that's only so
  at the moments that are counted, it says that the sun reaches the sidewalk in between. The figures
  still go by those moments.
- Buildings stay put. Choosing the other side swaps the two heights, and turning the street swaps
  nothing. In a tab that missed another's save, choosing a side only crosses if it's over a quarter
  turn from the side that was saved, so two tabs can't cross twice.
- While either height is above 0, crossing keeps each wall as far from its own curb. "Far curb to
  wall" becomes the strip, the sidewalk and the old "Sidewalk to wall" together. "Sidewalk to wall"
  becomes the old "Far curb to wall" less the strip and the sidewalk, and trees are judged by it. A
  notice gives the two lengths if they change. With both heights at 0, they're kept.
- If the new "Sidewalk to wall" would be under 0 or over 10 m, there's no hint to cross. Crossing
  then swaps only the heights, and a notice says that both distances need checking. Either notice
  stays until it's dismissed or the street is changed.
- Buildings' shadows are violet. The scene doesn't draw the buildings themselves, so its sun stays in
  sight behind them. "Room to grow" draws this side's, and only marks the wall if its height is 0.
- Studies and links from before there were buildings open with none, and 7 m to the far wall.

## What the brief left open

- The five clearances are the strip's width, the distance from trunk to pipes, the wall, a height
  limit and headroom. A tree that exactly meets one fits. The wall stops both crown and roots.
  Its reason names whichever is wider, with that one's own spread, and the crown if they're equal.
- Headroom is judged on the mature crown, so a young one that hangs lower stays ranked. Its card
  gives the first age at which it clears the headroom, and warns while the chosen age is less.
- A tree's plot is its mature crown's width, unless you fix the spacing. With a fixed spacing, crowns
  may overlap one another and overhang the block's ends, and no species has a minimum.
- A row of two or more trees is crowded if its spacing is less than half the mature crown's width,
  whatever the chosen age. The list, the stage and the card mark it, and the last two give the least
  spacing that isn't crowded. The tree keeps its place, figures and badges.
- A species of which no tree fits the block stays listed, with 0 trees and 0 L. Its card says that
  the block is too short, and nothing about headroom.
- Shade is averaged over three moments in each chosen hour, on the 21st of the month. Moments when
  the sun is under one degree high are left out. A figure for an hour near sunrise or sunset can be
  ten points or more out, and so can one between tall buildings, as the page says. If the sun is
  only up between those moments, there are no figures, and the list says that it's down at those
  moments.
- The growth chart joins 13 ages, and in a trial was up to 5 points out between them.
- Crowns are solid spheroids on level ground. Trunks cast no shadows, and there's no clearance for
  trucks, as the page says.
- The filters go by one mature tree. A finalist that's filtered out keeps its figures, with a warning,
  but one that's excluded loses them.
- Open tabs share one saved study. A link replaces it, with ten seconds to undo that in one click.
  If the browser has no room to keep the study that would go, the page refuses to replace it. A
  browser that's killed may lose its last minute of saves.
- Earlier studies can't be deleted. They're all kept, until the browser's data is cleared.
- A length is entered to a tenth of a meter. One such as 2.55 is refused, and never rounded.

## Stet's parts

The page uses the starter's look, extra/data_table, icons, and the dialog, menus, toasts and
tooltips widgets. These were left out:

- widgets/range_slider gives one range, and the hours that matter can be several.
- extra/data_table isn't used for the finalists, which are cards with pictures.
- extra/zoomable isn't needed, since the scene is already a close-up of the block's plan.
- widgets/tabs and extra/panes would hide or squeeze views that are meant to be seen together. The
  settings below the sidebar's fold have buttons at its top, which scroll to them.
- extra/undo keeps a history of every change, and only a study that's replaced needs keeping.

There's no part for charts, so those are drawn in SVG.
