// What the figures rest on, for someone who has to defend them.

pub view Method() {
  <footer class="method">
    <section>
      <h2>"How shade is counted"</h2>
      <p>
        "The sun is placed three times in each of your hours, leaving out any when it's down. "
        "The sidewalk is divided into 10 cm squares, and a square counts once if any crown shades it. "
        "Shade on the road, on the strip or past the ends of the block counts for nothing. "
        "A figure for an hour near sunrise or sunset can be ten points or more out."
      </p>
    </section>
    <section>
      <h2>"How water is counted"</h2>
      <p>
        "Each tree takes one spacing of the block, and only whole trees are planted. "
        "The block's water is that number of trees times what one needs on an average day at the chosen age. "
        "The filters, and the figures under each name, are for one mature tree."
      </p>
    </section>
    <section>
      <h2>"What's left out"</h2>
      <p>
        "The trees are made up, and the sun's position is approximate. Crowns are solid and rounded, so real "
        "shade would be more dappled. Buildings and trunks cast no shadows, and the road is taken to be 7\u{a0}m wide. "
        "Headroom for trucks and buses isn't checked separately."
      </p>
    </section>
  </footer>
}
