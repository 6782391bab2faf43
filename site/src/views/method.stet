// What the figures rest on, for someone who has to defend them.
import ../rules/street { edge_gap, road_width }
import ../words

pub view Method() {
  <footer class="method">
    <section>
      <h2>"How shade is counted"</h2>
      <p>
        "The sun is placed three times in each of your hours, leaving out any when it's down. "
        "Shade is cast from where the trunks stand: in the middle of the strip, or {words.short_length(edge_gap)} from either edge. "
        "The sidewalk is divided into {words.square_side} squares, and a square counts once, however many crowns or buildings shade it. "
        "Shade on the road, on the strip or past the ends of the block counts for nothing. "
        "A figure for an hour near sunrise or sunset can be ten points or more out. "
        "So can one between tall buildings, where the sun may come and go between those three times."
      </p>
    </section>
    <section>
      <h2>"How buildings are counted"</h2>
      <p>
        "Buildings shade a square when the line from its center to the sun meets either wall below its top. "
        "A tree is credited with just the shade that it adds, as a share of the whole sidewalk, and one that "
        "shows {words.percent(0.0)} wins no badge. Crossing the road swaps the two heights, and turning the street doesn't. "
        "Crossing also keeps each building as far from its own curb, unless the page says that it can't."
      </p>
    </section>
    <section>
      <h2>"How water is counted"</h2>
      <p>
        "Each tree takes one spacing of the block, and only whole trees are planted. "
        "The block's water is that number of trees times what one needs on an average day at the chosen age. "
        "The filters, and the figures under each name, are for one mature tree."
      </p>
    </section>
    <section>
      <h2>"What's left out"</h2>
      <p>
        "The trees are made up, and the sun's position is approximate. Crowns are solid and rounded, so real "
        "shade would be more dappled. Trunks cast no shadows, and the road is taken to be {words.short_length(road_width)} wide. "
        "Each side's buildings are one unbroken wall of even height that runs far past the block, with no gaps or corners. "
        "A mature tree has to stay within the nearer of the two walls, whatever its height. "
        "Moving the trunks changes their distance to the walls, but the pipes stay as far from them as you entered, "
        "and the strip is judged by its whole width. "
        "Headroom for trucks and buses isn't checked separately."
      </p>
    </section>
  </footer>
}
