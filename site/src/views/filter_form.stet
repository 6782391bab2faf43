// Narrows the catalog by what a mature tree needs.
import ../rules/ranking { most_liters, most_soil }
import ../rules/species { Salt }
import ../state
import ../words
import ./slider { WholeSlider }

table at_least(salt: Salt) -> Str {
  :low      => "Any"
  :moderate => "Moderate or more"
  :high     => "High or more"
  :extreme  => "Extreme"
}

pub view FilterForm() {
  live now = state.filters

  <div class="filters" role="group" aria-label="Filters">
    <Filter
      label="Water use"
      reading={
        if @now.liters == most_liters { "Any" } else { "Up to {words.liters(@now.liters)} a day" }
      }
      level={@now.liters}
      max={most_liters}
      step={5}
      on.slide={state.limit_water(value)}
    />
    <Filter
      label="Salt tolerance"
      reading={at_least(@now.salt)}
      level={Int(@now.salt)}
      max={Salt.all.size - 1}
      on.slide={state.require_salt(Salt.all[value])}
    />
    <Filter
      label="Root space"
      reading={
        if @now.soil == most_soil { "Any" } else { "Up to {words.cubic_meters(F64(@now.soil))}" }
      }
      level={@now.soil}
      max={most_soil}
      on.slide={state.limit_soil(value)}
    />
  </div>
}

view Filter(label: Str, reading: Str, level: Int, max: Int, step: Int = 1, on.slide: Int) {
  <div class="field">
    <span>{label}</span>
    <WholeSlider
      aria-label={label}
      aria-valuetext={reading}
      min="0"
      max={max}
      step={step}
      level={level}
      on.slide={on.slide(value)}
    />
    <small>{reading}</small>
  </div>
}
