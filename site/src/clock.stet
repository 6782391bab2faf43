// The time of day that the drawings show. It has no part in the ranking.
import ./rules/sun
import ./rules/times
import ./state

pub const first_minute = times.first_hour * 60
pub const last_minute = (times.last_hour + 1) * 60

// At this pace, a day plays in about a quarter of a minute.
const minutes_a_tick = 2
const tick = 40ms

pub var minute = 15 * 60 + 30
pub var is_playing = false

pub live sun_now = sun.position(state.times.city, state.times.month, @minute)

pub fn set(chosen: Int) {
  @is_playing = false
  @minute = chosen
}

pub fn toggle_play() { @is_playing = not @is_playing }

task play {
  run while @is_playing

  loop {
    await sleep(tick)
    next = @minute + minutes_a_tick
    @minute = if next > last_minute { first_minute } else { next }
  }
}
