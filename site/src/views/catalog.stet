// The ranked list of trees.
import fields
import icons { Icon }
import extra/data_table
import ../drawings/tree { Portrait }
import ../rules/assessment { Assessment }
import ../rules/baseline { Baseline }
import ../rules/growth
import ../rules/row
import ../rules/species { Species }
import ../state
import ../terms
import ../words
import ./filter_form { FilterForm }
import ./slider { WholeSlider }

data Entry { place: Int, species: Species, name: Text, percent: F64?, trees: Int, liters: Int }
Entry is fields.Fields

fn to_entry(index: Int, found: Assessment) -> Entry {
  Entry {
    place: index + 1,
    species: found.species,
    name: found.species.label,
    percent: found.percent(),
    trees: found.trees,
    liters: found.daily_liters,
  }
}

pub view Catalog() {
  live entries = List.filled_by(state.ranked.size, i => to_entry(i, state.ranked[i]))
  live columns = [
    data_table.column("place", "#"),
    data_table.column("name", "Tree"),
    data_table.column("percent", terms.shade.column),
    data_table.column("liters", "Water"),
    data_table.actions_column("Finalist", width: 48),
  ]
  live rows =
    data_table.table(@entries, entry => entry.species.name, @columns, default_sort: "place")

  <section class="panel catalog">
    <header>
      <h2>"{@entries.size.with_noun("tree", "trees")}, ranked by {terms.shade.ranked_by}"</h2>
      <p>"{terms.shade.meaning} Water is for the block, per day."</p>
    </header>
    if state.has_buildings { <BuildingsAlone/> }
    <AgeField/>
    <FilterForm/>
    if @entries.is_empty() {
      <p class="empty">
        if state.filtered_out > 0 {
          "No tree that fits this street passes your filters."
        } else {
          "No tree in the catalog suits this street."
        }
      </p>
    } else {
      if state.suns.is_empty() { <NoSun/> }
      <data_table.Table table={@rows} label="Ranked trees" cards={false} class="ranking">
        view cell(entry, field) { <Cell entry={entry} field={field}/> }
      </data_table.Table>
    }
    <LeftOut/>
  </section>
}

view LeftOut() {
  <footer>
    if not state.finalists.is_empty() {
      <a href="#finalists">
        <strong>"See {state.finalists.size.with_noun("finalist", "finalists")} ↓"</strong>
      </a>
    }
    if not state.excluded.is_empty() {
      <a href="#room">
        "{state.excluded.size.with_noun("tree is", "trees are")} excluded by the clearances."
      </a>
    }
    if state.filtered_out > 0 {
      <span>
        <span id="filtered">
          "{state.filtered_out.with_noun("more is", "more are")} filtered out."
        </span>
        " "
        <button class="link" on.click={state.clear_filters()}>"Clear filters"</button>
      </span>
    }
  </footer>
}

view BuildingsAlone() {
  live alone = Baseline(state.street, state.times)

  finding = match @alone {
    :sunless => return
    :part(percent) =>
      "Buildings alone shade {words.percent(percent)} of the sidewalk in your hours."
    :whole_when_counted => "Buildings shade all of this sidewalk at the moments that are counted, but the sun reaches it in between."
    :whole => "Buildings already shade all of this sidewalk in your hours. Trees would add nothing."
  }

  <p class="buildings-alone">{finding}</p>
}

view NoSun() {
  <p class="alert warning" role="alert">
    if state.times.hours.is_empty() {
      "Choose the hours when people walk here, to rank these by shade."
    } else if state.times.is_always_dark() {
      "The sun is down in all of your hours in {state.times.month.label}, so there's no shade to rank."
    } else {
      "The sun is down at the moments that are counted in {state.times.month.label}, so there's no shade to rank."
    }
  </p>
}

view AgeField() {
  <div class="field">
    <div class="field-top">
      <span>"Time since planting"</span>
      <output id="age">{words.years(state.age)}</output>
    </div>
    <WholeSlider
      aria-label="Years since planting"
      min="0"
      max={growth.max_age}
      level={state.age}
      on.slide={state.set_age(value)}
    />
  </div>
}

view Cell(entry: Entry, field: Str) {
  match field {
    "place" => <span class="place">"{entry.place}"</span>
    "name" => <NameCell tree={entry.species}/>
    "percent" => {
      <span class="shade-figure">{words.percent(entry.percent)}</span>
      <span class="bar"><span style.width="{entry.percent else 0.0}%"></span></span>
    }
    "liters" => {
      <span class="water-figure">{words.liters(entry.liters)}</span>
      <small class="tree-count">{words.trees(entry.trees)}</small>
    }
    else => <Star tree={entry.species}/>
  }
}

// On a narrow screen the stage is above the list, and is usually out of sight.
fn show(tree: Species) {
  state.pick(tree)
  if Window.matches_media("(max-width: 1199px)") { Window.scroll_to("stage") }
}

view NameCell(tree: Species) {
  <div class="name-cell">
    <Portrait species={tree}/>
    <div class="about">
      <button
        class="plain row-link tree-name"
        aria-current={if state.featured?.species == tree { "true" }}
        on.click={show(tree)}
      >
        {tree.label}
      </button>
      if row.is_crowded(tree, state.street) { <span class="badge warning crowded">"Crowded"</span> }
      <small class="needs">
        "{words.liters(tree.liters)} · {tree.salt.name} salt · {words.cubic_meters(F64(tree.soil))}"
      </small>
    </div>
  </div>
}

view Star(tree: Species) {
  <button
    class="ghost icon small star"
    aria-label="Compare {tree.label}"
    aria-pressed={state.finalists.has(tree)}
    on.click={state.set_finalist(tree, not state.finalists.has(tree))}
  >
    <Icon name={icons.star}/>
  </button>
}
