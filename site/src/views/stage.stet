// The tree that's on show, at one time of day.
import icons { Icon }
import ../drawings/looks
import ../drawings/plan { Plan }
import ../drawings/scene { Scene }
import ../rules/assessment { Assessment, assess }
import ../rules/crossing
import ../rules/snapshot { Snapshot }
import ../clock
import ../state
import ../words
import ./crowding { Crowding }
import ./day_bars { DayBars }
import ./slider { WholeSlider }

pub view Stage() {
  <section class="panel stage" id="stage">
    if state.featured is some(found) {
      moment = Snapshot(found.species, state.street, state.age, clock.sun_now)
      <header>
        <h2>{found.species.label}</h2>
        <p class="description">{looks.description(found.species)}</p>
        <p id="planting">
          match found.trees {
            0 => "{words.too_short(moment.trees.spacing)} "
            1 => "The block has room for just one. "
            else => "{words.trees(found.trees)}, {words.length(moment.trees.spacing)} apart. "
          }
          "At {words.years(state.age)}, {words.length(moment.crown.top)} tall and {words.length(moment.crown.width)} across."
        </p>
        <Crowding tree={found.species}/>
      </header>
      <Scene moment={moment} sun={clock.sun_now}/>
      <figure>
        <Plan moment={moment}/>
        <figcaption>
          "The whole block from above at {words.clock_time(clock.minute)}, with a ring for each crown"
        </figcaption>
      </figure>
      <Readout moment={moment}/>
      <div>
        <DayBars tree={found.species}/>
        <TimeField/>
      </div>
      <BetterSide here={found}/>
    } else {
      <p class="empty">
        "There's no tree to show. Try a wider strip, more clearance or looser filters."
      </p>

      // The finalists' pictures and the compass still follow the clock.
      <TimeField/>
    }
  </section>
}

view Readout(moment: Snapshot) {
  <p class="readout" class.with-buildings={state.has_buildings}>
    if moment.daylight is none {
      <span>"The sun is down."</span>
    } else {
      if state.has_buildings {
        <span class="key by-buildings">
          "Buildings shade " <strong>{words.area(moment.by_buildings)}</strong> " of the sidewalk"
        </span>
        <span class="key counted">
          "Trees add " <strong>{words.area(moment.added)}</strong> <ShareNow moment={moment}/>
        </span>
      } else {
        <span class="key counted">
          <strong>{words.area(moment.added)}</strong> " on the sidewalk" <ShareNow moment={moment}/>
        </span>
      }
      <span class="key missed"><strong>{words.area(moment.on_road)}</strong>" on the road"</span>
    }
  </p>
}

view ShareNow(moment: Snapshot) {
  " (" <span id="share-now">{words.percent(moment.percent())}</span> ")"
}

view TimeField() {
  <div class="time-field">
    <button
      class="icon"
      aria-label={if clock.is_playing { "Pause" } else { "Play the day" }}
      on.click={clock.toggle_play()}
    >
      if clock.is_playing { <Icon name={icons.pause}/> } else { <Icon name={icons.play}/> }
    </button>
    <WholeSlider
      aria-label="Time of day"
      aria-valuetext={words.clock_time(clock.minute)}
      min={clock.first_minute}
      max={clock.last_minute}
      level={clock.minute}
      on.slide={clock.set(value)}
    />
    <span id="time">{words.clock_time(clock.minute)}</span>
  </div>
}

// The other side is only worth a mention if it gains this many points.
const notable_gain = 5.0

view BetterSide(here: Assessment) {
  live move = crossing.cross(state.street)
  live across = @move.street
  live share = assess(here.species, @across, state.age, state.suns)?.percent()

  // The tree is picked so that it stays on show, even if another is better over there.
  fn cross() {
    state.pick(here.species)
    state.choose_side(@across.heading)
  }

  // The figure would be for buildings that aren't where they stand.
  if @move.distances is :unconvertible { return }

  if @share is some(there) and here.percent() is some(percent) and there >= percent + notable_gain {
    <p class="better-side">
      <span>
        if state.has_buildings {
          "In your hours, it adds {words.percent(percent)} to this sidewalk's shade, and would add "
          <strong>{words.percent(there)}</strong>
        } else {
          "In your hours, it shades {words.percent(percent)} of this sidewalk, and would shade "
          <strong>{words.percent(there)}</strong>
          " of one"
        }
        " on the {words.sidewalk_side(@across.heading)}."
      </span>
      <button class="small" on.click={cross()}>"Cross the road"</button>
    </p>
  }
}
