# Trees That Shade the Sidewalk

This page helps a planner choose trees for an Emirati street. It ranks sixteen made-up species by
the shade that each would add to one sidewalk at the hours when people walk there, and compares the
water that they need. It's written in Stet, and runs in the browser with no server.

## Running it

    stet run --watch    # serves the page at http://127.0.0.1:8080
    stet test           # runs the tests, which takes some minutes and needs Chromium
    stet prove          # proves the claims
    stet release        # writes the site to site/dist

The rules are in site/src/rules, the study that's on the page is in site/src/state.stet, and what
the page shows is in site/src/views and site/src/drawings. AGENTS.md says where new tests go.

## A worked example

1. Open the page, and click "Start over" if you've used it before. The street runs north–south in
   Abu Dhabi, with a 3 m sidewalk on the east side of a 120 m block. People walk there from 14:00 to
   17:00 in July, and the trees are 15 years old. Twelve species fit. Wadi Parasol leads, since it
   shades 72.9% of the sidewalk, and its 12 trees need 780 L of water a day.
2. Enter 20 for "Height across the road". Buildings alone now shade 51.5%, and a tree is only
   credited with what it adds. Sabkha Feather takes the lead with 45.7%.
3. Click "Compare the leaders". Sabkha Feather adds 45.7% for 500 L a day, Falaj Lantern adds 43.5%
   for 1,530 L, and Majlis Dome adds 43.0% for 1,664 L. So Sabkha Feather wins all three badges.
4. Enter 3 for "Trunk to buried pipes". Eight species are left, and Majlis Dome's card says "Roots
   reach 4.0 m, with pipes at 3.0 m." "Room to grow" gives the reasons for every excluded tree.

From there you can slide the years, filter the list, star up to four finalists, or click a tree and
play the day. Only the teal shade counts for the tree.

## The rules, and which of them are proved

A rule that's proved holds for every study. The proofs take the catalog's figures and the study's
settings as given, and don't rule out a crash. Everything that the page writes or draws is only
tested, and so is that each view gives the rules the planner's current choices. Those tests compare
some figures with a separate ray tracer's, and read the page back after working every control in six
shuffled orders.

### Hours and the sun

These rules are proved:

- Shade is averaged over the moments at 10, 30 and 50 minutes past each chosen hour, once each, in
  the chosen city and month. The sun counts as down when it's under one degree high, and just those
  moments are left out. The list's and the cards' percentages and areas are that average, out of the
  whole sidewalk.
- "The sun is down in all of your hours" goes by every minute, from :00 to :59. So does "Buildings
  already shade all", which means that they miss no square while the sun is up. If they shade every
  square at the counted moments, but miss one at another minute, the list says that the sun reaches
  the sidewalk in between.

The sun is placed for the 21st of the month. That's only tested, to a quarter of a degree of an
almanac's formula, in every city and month from 06:00 to 19:00. If the sun is only up between the
counted moments, there's no figure for shade, and the list says that it's down at those moments.

### Shade

These rules are proved:

- Only shade on the sidewalk counts, and overlapping shadows count once. The sidewalk is divided
  into 10 cm squares, and a tree's added shade is the number of them that at least one crown shades
  and no building does. So with no buildings, it's all that the crowns shade.
- The buildings' squares and the tree's add up to those in any shade, and never to more than the
  sidewalk. The page rounds each share by itself, so what it shows may not quite add up.
- Raising a building never raises a tree's added shade, and never lowers the total.
- A drawing is given the trees and the sidewalk's shade that the ranking would count for that sun.

These rules are only tested, the first two against rays traced on generated streets:

- A crown is a solid spheroid over level ground, and casts its shade from where its trunk stands.
  Trunks cast no shade.
- Buildings shade a square when the line from its center to the sun meets either wall below its top.
  Each side of the road is one endless wall of even height, from 0 to 200 m. This side's stands
  where "Sidewalk to wall" says, and the other is 0 to 60 m beyond a road that's 7 m wide.
- The ranking, the badges, the water per m², the charts and the hint to cross the road all go by
  added shade. The stage's figure for the road is all of the crowns' shade there.

### Trunks and clearances

These rules are proved:

- The trunks stand in the middle of the strip, or 0.5 m from its edge "By the curb" or "By the
  sidewalk". On a strip of 1 m or less, all three are the middle. The choice is for every species,
  and is kept when the street is resized.
- There are five clearances: the strip's whole width, the distance to the pipes as it was entered,
  the wall, the height limit and the headroom. A tree that would break one at full size is excluded
  at every age. It gets no figures, even as a finalist, and its reasons are just the clearances that
  it breaks. A tree that exactly meets a clearance fits.
- The wall's clearance stops both crown and roots. It's measured from the trunks to the nearer of
  the two walls, whatever its height, and to this side's on a tie. So a tree that fits never grows
  past either wall, the height limit or the pipes.
- Moving the trunks or the far wall changes no clearance but the wall's, and the buildings' heights
  change none. None of these changes a count of trees or a water total. Moving the trunks also
  leaves the spacing, and what buildings alone shade, as they were.
- A young crown may hang below the headroom, and the tree stays ranked. Its card gives the first age
  at which it clears, and warns at just the ages before that.

It's only tested that the trunks start in the middle, and keep their place when the street is
turned. So are the reasons' words and numbers. The wall's reason gives the spread of the roots if
they're wider than the crown, and otherwise the crown's. When the wall across the road is the
nearer, the reason names it, and "Room to grow" marks it and doesn't blame this side's.

### Crossing the road

These rules are proved:

- Crossing moves the sidewalk to the opposite side, and swaps the two buildings' heights.
- While either height is above 0, each wall stays as far from its own curb. "Far curb to wall"
  becomes the strip, the sidewalk and the old "Sidewalk to wall" together. "Sidewalk to wall"
  becomes the old "Far curb to wall" less the strip and the sidewalk.
- Both distances are kept as entered if there are no buildings, or if "Sidewalk to wall" would fall
  outside 0 to 10 m. Crossing changes nothing else.
- Crossing twice gives back the same street, and choosing a side twice is the same as once.

These rules are only tested:

- The buttons cross the road, and turning the street by its slider or compass doesn't. In a tab that
  missed another's save, a side's button only crosses if it's over a quarter turn from the saved
  side.
- The stage hints at crossing if the tree on show would fit there and gain five points or more. The
  hint's figure is the one that the list then shows.
- If crossing changes the two distances, a notice gives them. If "Sidewalk to wall" would be out of
  range, there's no hint, and after crossing a notice says that both need checking. Either notice
  stays until it's dismissed or the street changes.

### Rows, water and the ranking

These rules are proved:

- A tree's plot is as long as its mature crown is wide, unless the spacing is fixed. The row has as
  many whole plots as fit the block, and is centered to within 10 cm. Its daily water is that count
  times one tree's water at the chosen age.
- A tree's size and water start at a sapling's, never fall, and reach the catalog's at full size.
- A row is crowded exactly when it has two or more trees, and its spacing is under half the mature
  crown's width. That can only happen with a fixed spacing. The spacing that's advised is that half
  width rounded up to a tenth, which can be entered and ends the crowding.
- A tree passes the filters exactly when, at full size, it needs no more water or soil than is
  allowed, and tolerates the chosen salt. It then never drinks more than the limit at any age.
- A tree is ranked, once, exactly when it fits and passes the filters. More added shade comes first,
  and between equals, less water. This goes by the squares, so trees that show the same percentage
  may not be tied.
- Among two or more finalists that aren't excluded, each badge goes to just the best, and ties share
  it. A finalist that adds under 0.05% wins no badge, and keeps none from the others.

These rules are only tested:

- Every species grows along the same curve over its own years. A card also gives the water for a
  year, and for a square meter of shade. The finalists under 0.05% are those that show as 0.0%.
- With a fixed spacing, crowns may overlap and overhang the block's ends, and no species has a
  minimum. A crowded tree keeps its place, figures and badges. The list, the stage and its card mark
  it, and the last two give the advised spacing.
- If the block is too short for one tree, the species stays listed with 0 trees and 0 L. Its card
  says so, and says nothing of headroom.
- A finalist that's filtered out keeps its figures, with a warning.

### Saving and links

It's proved that adding a study to "Earlier studies" puts it first and drops no other. The rest is
only tested:

- Open tabs share one study, which is saved in the browser. A control changes just its own setting,
  even in a tab that missed another's save. "Copy link" puts the whole study in a link.
- A link, "Start over", "Undo" and reopening an earlier study each add the study that they replace
  to the earlier ones, and refuse to replace it if the browser has no room for that. After the first
  two, "Undo" is offered for ten seconds.
- Earlier studies can't be deleted, and last until the browser's data is cleared. Their menu names
  the trunks' place unless it's "Middle".
- A saved study or a link is refused if a value is out of range, or if it has over four finalists or
  one of them twice. A missing setting takes its default, so an old study opens with no buildings,
  7 m to the far wall, and its trunks in the middle.

### Entries and the look of the page

These rules are only tested:

- A length is entered to a tenth of a meter, and is never rounded. Anything but a length in range is
  refused, including 2.55, an empty field, and "1,8" in a language that writes 1.8. An entry is
  taken or refused however its field is left, even by closing the sheet. Only Escape drops it.
- A refusal leaves the old length in force, and brings up a notice in the window that names the
  field, its range and that length. The notice stays until it's dismissed, that field gets a good
  length, or another entry is refused.
- A scroll changes no setting, even if it starts on a slider. A finger sets a slider by a tap, or
  once it has gone 12 px, and more sideways than up or down. One that sets off up or down sets
  nothing until it's lifted. A touch that only stops a moving page isn't a tap, though no test
  covers that.
- Every drawing but the compass has the trunks where they stand. Buildings' shadows are violet. The
  scene doesn't draw the buildings, so its sun stays in sight. "Room to grow" draws this side's
  building, or just marks its wall if the height is 0.
- Figures line up across cards that stand side by side, and a name in the list wraps and is never
  cut off. No finalist has the color of shade or water: they're orange, black (white in the dark
  look), green and pink. Amounts have commas, and a no-break space before the unit, except for the
  "10 cm" in the closing notes.

## Limits

- No figure covers the minutes between the counted moments. So an hour's figure can be ten points or
  more out near sunrise or sunset, or between tall buildings, as the page says.
- The growth chart joins 13 ages, and can be ten points out between them.
- The walls have no gaps, side streets, arcades or mix of heights, so buildings' shade may be
  overstated near a corner. There's no clearance for trucks.
- The distance to the pipes doesn't follow the trunks, so it has to be entered again if they move.
- A click on a star is lost if it also commits a typed length that reorders the list.
- Earlier studies that differ only in a width read alike.
- With storage blocked, "Start over" is refused until a reload. A browser that's killed may lose its
  last minute of saves.
- A link has no checksum, so one that's altered but still reads is opened.
- Printing isn't supported.
- Stet's pages are experimental. This one has only been tried in Chromium, with emulated touch.

## Stet's parts

The page uses the starter's look, extra/data_table, icons, and the dialog, menus, toasts and
tooltips widgets. There's no part for charts, so those are drawn in SVG. These were left out:

- widgets/range_slider gives one range, and the hours that matter can be several.
- extra/data_table isn't used for the finalists, which are cards with pictures.
- extra/zoomable isn't needed, since the scene is already a close-up of the block's plan.
- widgets/tabs and extra/panes would hide or squeeze views that are meant to be seen together. The
  settings below the sidebar's fold have buttons at its top, which scroll to them.
- extra/undo keeps a history of every change, and only a study that's replaced needs keeping.
