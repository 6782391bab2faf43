// When people walk the street, and where the sun is then.
import ./sun { City, Month, Sun }

pub const first_hour = 6
pub const last_hour = 18

// An hour is named by its start, so 15 is the hour from 15:00 to 16:00.
pub type Hour = Int where first_hour <= it <= last_hour

pub const all_hours: List<Hour> = [6, 7, 8, 9, 10, 11, 12, 13, 14, 15, 16, 17, 18]

// Every hour is there, once, so none that's chosen can be skipped or weigh double.
claim every hour: Hour { all_hours.count(it => it == hour) == 1 }

pub data Times { city: City = :abu_dhabi, month: Month = :july, hours: List<Hour> = [14, 15, 16] }

// One sun if it's up at that time on the chosen day in the chosen city, and otherwise none.
spec fn sun_at(times: Times, hour: Hour, minute: Int) -> [Sun] {
  if sun.position(times.city, times.month, hour * 60 + minute) is some(up) { [up] } else { [] }
}

// The sun in the middle of each third of an hour, leaving out the times when it's down.
pub fn Times.suns_in(self, hour: Hour) -> List<Sun> {
  claim identical(result, sun_at(self, hour, 10) + sun_at(self, hour, 30) + sun_at(self, hour, 50))

  [10, 30, 50].filter_map(minute => sun.position(@city, @month, hour * 60 + minute))
}

spec fn counted_in(times: Times, hour: Hour) -> [Sun] {
  if times.hours.has(hour) { times.suns_in(hour) } else { [] }
}

// The suns that shade is averaged over. An hour that's listed twice still counts once.
pub fn Times.suns(self) -> List<Sun> {
  claim identical(result, all_hours.flat_map(hour => counted_in(self, hour)))

  proof skipped_hours_add_nothing(self, all_hours)
  all_hours.filter(hour => @hours.has(hour)).flat_map(hour => @suns_in(hour))
}

proof fn skipped_hours_add_nothing(times: Times, hours: [Hour]) {
  claim identical(
    hours.filter(hour => times.hours.has(hour)).flat_map(hour => times.suns_in(hour)),
    hours.flat_map(hour => counted_in(times, hour)),
  )

  if hours.size > 0 { skipped_hours_add_nothing(times, hours[..hours.size - 1]) }
}

// Every minute of the chosen hours, counted from midnight. What's said of the whole of those hours
// has to go by these, and not by `suns`.
pub fn Times.minutes(self) -> List<Int> {
  claim every minute: Int {
    result.has(minute) == any hour in @hours { hour * 60 <= minute < hour * 60 + 60 }
  }

  List
    .filled_by(24 * 60, minute => minute)
    .filter(minute => @hours.any(hour => hour == minute / 60))
}

pub fn Times.is_always_dark(self) -> Bool {
  claim result == every hour in @hours {
    every minute in hour * 60..hour * 60 + 60 { sun.position(@city, @month, minute) is none }
  }

  @minutes().all(minute => sun.position(@city, @month, minute) is none)
}

pub fn Times.toggle(edit self, hour: Hour) {
  claim every other: Hour {
    @hours.has(other) == (old @hours.has(other) != (other == hour))
  }

  claim @city == old @city and @month == old @month

  was_chosen = @hours.has(hour)
  @hours = all_hours.filter(other => if other == hour { not was_chosen } else { @hours.has(other) })
}
