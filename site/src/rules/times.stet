// When people walk the street, and where the sun is then.
import ./sun { City, Month, Sun }

pub const first_hour = 6
pub const last_hour = 18

// An hour is named by its start, so 15 is the hour from 15:00 to 16:00.
pub type Hour = Int where first_hour <= it <= last_hour

pub const all_hours: List<Hour> = [6, 7, 8, 9, 10, 11, 12, 13, 14, 15, 16, 17, 18]

pub data Times { city: City = :abu_dhabi, month: Month = :july, hours: List<Hour> = [14, 15, 16] }

// The sun in the middle of each third of an hour, leaving out the times when it's down.
pub fn Times.suns_in(self, hour: Hour) -> List<Sun> {
  [10, 30, 50].filter_map(minute => sun.position(@city, @month, hour * 60 + minute))
}

// The suns that shade is averaged over. An hour that's listed twice still counts once.
pub fn Times.suns(self) -> List<Sun> {
  all_hours.filter(hour => @hours.has(hour)).flat_map(hour => @suns_in(hour))
}

pub fn Times.toggle(edit self, hour: Hour) {
  was_chosen = @hours.has(hour)
  @hours = all_hours.filter(other => if other == hour { not was_chosen } else { @hours.has(other) })
}
