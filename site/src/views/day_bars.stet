// A bar for each hour of the day, which shows how much of the sidewalk the buildings and one
// species shade then.
import ../rules/assessment { assess }
import ../rules/species { Species }
import ../rules/times { Hour }
import ../state
import ../words

pub view DayBars(tree: Species) {
  // A stacked bar has the buildings' share under the trees'.
  live is_stacked = state.has_buildings

  <p id="day-title">"Percent of the sidewalk in shade, hour by hour"</p>
  if @is_stacked {
    <div class="day-key">
      <small class="key from-buildings">"Buildings"</small>
      <small class="key from-trees">"Added by trees"</small>
    </div>
  }
  <ol class="day" class.stacked={@is_stacked} aria-labelledby="day-title">
    for hour in times.all_hours {
      <HourBar tree={tree} hour={hour} is_stacked={@is_stacked}/>
    }
  </ol>
}

view HourBar(tree: Species, hour: Hour, is_stacked: Bool) {
  live found = assess(tree, state.street, state.age, state.times.suns_in(hour))
  live share = @found?.total_percent()

  <li class.chosen={state.times.hours.has(hour)}>
    <span class="sr-only">"{words.hours([hour])}: "</span>
    <span class="share">
      if @share is some(percent) { "{percent.to_fixed(0)}" } else { "–" }
    </span>
    <span class="well" class.night={@share is none}>
      <span class="from-trees" style.height="{@found?.percent() else 0.0}%"></span>
      if is_stacked {
        <span class="from-buildings" style.height="{@found?.buildings_percent() else 0.0}%"></span>
      }
    </span>
    if is_stacked and @found?.percent() is some(added) {
      <span class="sr-only">", of which trees add {added.to_fixed(0)}"</span>
    }
    <span class="hour" aria-hidden="true">"{hour}"</span>
  </li>
}
