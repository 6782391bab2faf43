// The hours, the month and the city that the shade is judged for.
import ../rules/sun { City, Month }
import ../rules/times
import ../state
import ../words

pub view TimesForm() {
  <section class="settings">
    <h2>"When people walk"</h2>
    <div class="hours" role="group" aria-label="Hours that matter">
      for hour in times.all_hours {
        <button
          aria-label={words.hours([hour])}
          aria-pressed={state.times.hours.has(hour)}
          on.click={state.set_hour(hour, not state.times.hours.has(hour))}
        >
          "{hour}"
        </button>
      }
    </div>
    <small id="hours">
      if state.times.hours.is_empty() {
        "No hours are chosen."
      } else {
        "{words.hours(state.times.hours)}, on the 21st"
      }
    </small>
    <div class="pair">
      <select aria-label="Month" value={state.times.month} on.change={state.set_month(value)}>
        for month in Month.all { <option value={month.name}>{month.label}</option> }
      </select>
      <select aria-label="City" value={state.times.city} on.change={state.set_city(value)}>
        for city in City.all { <option value={city.name}>{city.label}</option> }
      </select>
    </div>
  </section>
}
