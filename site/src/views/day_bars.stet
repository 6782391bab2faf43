// A bar for each hour of the day, which shows how much of the sidewalk one species shades then.
import ../rules/assessment { assess }
import ../rules/species { Species }
import ../rules/times { Hour }
import ../state
import ../words

pub view DayBars(tree: Species) {
  <p id="day-title">"Percent of the sidewalk in shade, hour by hour"</p>
  <ol class="day" aria-labelledby="day-title">
    for hour in times.all_hours { <HourBar tree={tree} hour={hour}/> }
  </ol>
}

view HourBar(tree: Species, hour: Hour) {
  live share = assess(tree, state.street, state.age, state.times.suns_in(hour))?.percent()

  <li class.chosen={state.times.hours.has(hour)}>
    <span class="sr-only">"{words.hours([hour])}: "</span>
    <span class="share">
      if @share is some(percent) { "{percent.to_fixed(0)}" } else { "–" }
    </span>
    <span class="well" class.night={@share is none}>
      <span style.height="{@share else 0.0}%"></span>
    </span>
    <span class="hour" aria-hidden="true">"{hour}"</span>
  </li>
}
