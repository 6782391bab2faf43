// Roughly where the sun is over the Emirates, from the tilt and the shape of the Earth's orbit.

pub table City   | label: Str       | latitude: F64 | longitude: F64 {
  abu_dhabi      | "Abu Dhabi"      | 24.45         | 54.38
  al_ain         | "Al Ain"         | 24.21         | 55.74
  dubai          | "Dubai"          | 25.20         | 55.27
  fujairah       | "Fujairah"       | 25.13         | 56.33
  ras_al_khaimah | "Ras Al Khaimah" | 25.79         | 55.94
  sharjah        | "Sharjah"        | 25.35         | 55.42
}

// A month stands for its 21st, and `day` counts from the start of the year to that date.
pub table Month | label: Str  | day: F64 {
  january       | "January"   | 21.0
  february      | "February"  | 52.0
  march         | "March"     | 80.0
  april         | "April"     | 111.0
  may           | "May"       | 141.0
  june          | "June"      | 172.0
  july          | "July"      | 202.0
  august        | "August"    | 233.0
  september     | "September" | 264.0
  october       | "October"   | 294.0
  november      | "November"  | 325.0
  december      | "December"  | 355.0
}

// Both are in degrees. The azimuth is a compass bearing.
pub data Sun { altitude: F64, azimuth: F64 }

// The Emirates keep the time of this meridian all year.
const clock_longitude = 60.0

// Shadows grow without limit toward the horizon, so a sun that's lower than this counts as down.
const lowest_altitude = 1.0

// `minute` counts from midnight by the local clock. Returns none if the sun is down.
pub fn position(city: City, month: Month, minute: Int) -> Sun? {
  spec in_sky = locate(city, month, minute)
  claim (result is none) == (in_sky.altitude < 1.0)
  claim if result is some(sun) { identical(sun, in_sky) }

  sun = locate(city, month, minute)
  if sun.altitude < lowest_altitude { return none }
  sun
}

// At night, the altitude is negative.
fn locate(city: City, month: Month, minute: Int) -> Sun {
  (declination, minutes_fast) = season(month.day)
  solar_minute = F64(minute) + minutes_fast + 4.0 * (city.longitude - clock_longitude)
  hour_angle = (solar_minute / 4.0 - 180.0).to_radians()
  latitude = city.latitude.to_radians()

  east = -declination.cos() * hour_angle.sin()
  outward = declination.cos() * hour_angle.cos()
  north = latitude.cos() * declination.sin() - latitude.sin() * outward
  up = latitude.sin() * declination.sin() + latitude.cos() * outward

  altitude = up.atan2(east.hypot(north)).to_degrees()
  Sun { altitude, azimuth: east.atan2(north).to_degrees().floor_mod(360.0) }
}

// Returns the sun's declination in radians, and how many minutes a sundial is ahead of the mean.
fn season(day: F64) -> (F64, F64) {
  degrees_a_day = 360.0 / 365.25
  anomaly = ((day - 3.7) * degrees_a_day).to_radians()
  longitude = ((day - 81.7) * degrees_a_day + 1.915 * anomaly.sin()).to_radians()
  tilt = (23.44).to_radians()

  declination = (tilt.sin() * longitude.sin()).asin()
  (declination, 9.87 * (2.0 * longitude).sin() - 7.66 * anomaly.sin())
}
