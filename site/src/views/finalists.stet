// The finalists, side by side.
import icons { Icon }
import ../clock
import ../drawings/plan { Plan }
import ../drawings/tree { Portrait }
import ../rules/assessment { Assessment }
import ../rules/clearance
import ../rules/row
import ../rules/shortlist { max_finalists }
import ../rules/snapshot { Snapshot }
import ../rules/species { Species }
import ../state
import ../terms
import ../words
import ./charts { Charts }
import ./crowding { Crowding }

pub view Finalists() {
  <section class="panel finalists" id="finalists" tabindex="-1">
    <header>
      <h2>"Finalists"</h2>
      <p>
        "For the whole {words.length(state.street.block)} block, {words.years(state.age)} after planting. "
        "The figures are for your hours, and the pictures for {words.clock_time(clock.minute)}."
      </p>
    </header>
    if state.finalists.is_empty() {
      <div class="invitation">
        <span>
          "Star up to {max_finalists} trees in the ranking to weigh their shade against their water."
        </span>
        if state.ranked.size >= 2 {
          <button class="primary" on.click={state.shortlist_leaders()}>
            "Compare the leaders"
          </button>
        }
      </div>
    } else {
      <div class="cards" class.with-buildings={state.has_buildings}>
        for place, tree in state.finalists key tree { <Card tree={tree} place={place}/> }
      </div>
      if not state.compared.is_empty() and not state.suns.is_empty() { <Charts/> }
    }
  </section>
}

view Card(tree: Species, place: Int) {
  <article class="finalist series-{place}">
    <header>
      <Portrait species={tree}/>
      <h3>{tree.label}</h3>
      <button
        class="ghost icon small"
        aria-label="Remove {tree.label}"
        on.click={state.set_finalist(tree, false)}
      >
        <Icon name={icons.x}/>
      </button>
    </header>
    if state.compared.first_where(found => found.species == tree) is some(found) {
      <Plan moment={Snapshot(tree, state.street, state.age, clock.sun_now)} span={44.0}/>
      <Figures found={found}/>
      <Notes found={found}/>
    } else {
      <div class="reasons">
        <strong class="danger">"Excluded from this street"</strong>
        for broken in clearance.broken_by(tree, state.street) {
          <small>{words.breach(broken, tree, state.street)}</small>
        }
      </div>
    }
  </article>
}

view Figures(found: Assessment) {
  <dl>
    <div class="headline">
      <dt>{terms.shade.on_card}</dt>
      <dd class="big shade">{words.percent(found.percent())}</dd>
      <dd class="area">{found.square_meters().map(words.square_meters) else "–"}</dd>
    </div>
    <div class="headline">
      <dt>"Water a day"</dt>
      <dd class="big water">{words.liters(found.daily_liters)}</dd>
      <dd class="sum">"{words.trees(found.trees)} × {words.liters(found.liters_each)}"</dd>
    </div>
    if state.has_buildings {
      <div class="line">
        <dt>"With buildings"</dt>
        <dd class="total">{words.percent(found.total_percent())}</dd>
      </div>
    }
    <div class="line">
      <dt>"Water a year"</dt>
      <dd class="yearly">{words.cubic_meters(found.yearly_cubic_meters())}</dd>
    </div>
    <div class="line">
      <dt>{terms.shade.per_area}</dt>
      <dd class="cost">
        {found.liters_per_square_meter().map(it => "{words.liters_to_a_tenth(it)} a day") else "–"}
      </dd>
    </div>
    if found.trees > 0 and clearance.age_of_headroom(found.species, state.street) is some(age) {
      <div class="line">
        <dt>"Clears headroom"</dt>
        <dd class="clears">
          if age == 0 { "from planting" } else { "from {words.years(age)}" }
        </dd>
      </div>
    }
  </dl>
}

view Notes(found: Assessment) {
  tree = found.species

  <div class="notes">
    for merit in shortlist.merits(found, state.compared) {
      <span class="badge success">{merit.label}</span>
    }
    if not state.filters.allow(tree) {
      <span class="badge warning">"Outside your filters"</span>
    }
    if found.trees == 0 {
      <p class="too-short">{words.too_short(row.plant(tree, state.street).spacing)}</p>
    } else if clearance.hangs_low(tree, state.street, state.age) {
      <p class="badge warning caution low-crown">"Below your headroom at this age"</p>
    }
    <Crowding tree={tree}/>
  </div>
}
