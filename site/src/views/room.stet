// How a tree sits among the clearances at full size, and which trees they exclude.
import ../drawings/cross_section { CrossSection }
import ../rules/clearance
import ../rules/species { Species }
import ../state
import ../words

pub view Room() {
  // This is an excluded tree that the planner has asked to see.
  var asked_for: Species? = none
  live featured = state.featured?.species
  live subject = state.excluded.first_where(tree => tree == @asked_for)
    else @featured
    else state.excluded.first()

  task follow_the_catalog {
    restart on @featured

    @asked_for = none
  }

  <section class="panel room" id="room">
    <header>
      <h2>"Room to grow"</h2>
      <p>"A tree whose mature roots or crown would break a clearance is excluded at every age."</p>
    </header>
    <div class="room-parts">
      if @subject is some(tree) { <Subject tree={tree}/> }
      <div>
        <h3>"Excluded from this street"</h3>
        if state.excluded.is_empty() {
          <p class="muted">"None. Every tree in the catalog fits."</p>
        }
        <ul class="excluded">
          for tree in state.excluded {
            <Excluded
              tree={tree}
              is_shown={tree == @subject}
              on.click={@asked_for = if @asked_for == tree { none } else { tree }}
            />
          }
        </ul>
      </div>
    </div>
  </section>
}

view Subject(tree: Species) {
  <figure>
    <CrossSection species={tree} street={state.street}/>
    <figcaption>
      <strong>
        "{tree.label} {if clearance.fits(tree, state.street) { "fits" } else { "doesn't fit" }}. "
      </strong>
      "After {words.years(tree.years)} it's {words.length(tree.top)} tall and {words.length(tree.width)} across, with {words.length(tree.base)} "
      "under its crown, and roots that reach {words.length(tree.roots)}."
    </figcaption>
    if clearance.age_of_headroom(tree, state.street) is some(age) and age > 0 {
      <small id="young-crown">
        "Its crown hangs lower than your headroom until {words.years(age)} after planting."
      </small>
    }
  </figure>
}

view Excluded(tree: Species, is_shown: Bool, on.click) {
  <li>
    <button
      class="plain"
      aria-label="See why {tree.label} is excluded"
      aria-pressed={is_shown}
      on.click={on.click()}
    >
      {tree.label}
    </button>
    for broken in clearance.broken_by(tree, state.street) {
      <small>{words.breach(broken, tree, state.street)}</small>
    }
  </li>
}
