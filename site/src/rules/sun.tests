// The answers are for 2027, from a separate calculation by right ascension and sidereal time.
const references: List<(City, Month, Int, F64, F64)> = [
  (:abu_dhabi, :june, 8 * 60, 30.2, 76.1),
  (:abu_dhabi, :july, 16 * 60, 41.4, 276.4),
  (:dubai, :december, 12 * 60 + 15, 41.4, 179.5),
  (:dubai, :march, 10 * 60, 46.7, 119.7),
  (:fujairah, :october, 17 * 60, 8.5, 253.8),
  (:al_ain, :february, 14 * 60, 48.9, 214.7),
  (:ras_al_khaimah, :september, 7 * 60, 11.7, 94.8),
  (:sharjah, :may, 18 * 60, 11.7, 287.0),
  (:sharjah, :january, 9 * 60, 21.9, 126.7),
  (:al_ain, :april, 15 * 60, 49.2, 259.8),
  (:dubai, :august, 10 * 60, 54.0, 104.6),
  (:fujairah, :november, 11 * 60, 42.7, 160.5),
]

test "the sun is within half a degree of a fuller calculation" {
  for (city, month, minute, altitude, azimuth) in references {
    sun = position(city, month, minute) else panic("the sun is up then")
    expect (sun.altitude - altitude).abs() < 0.5
    expect (sun.azimuth - azimuth).abs() < 0.5
  }
}

test "at half past six the sun is up in June, and down in December" {
  for minute in [6 * 60 + 30, 18 * 60 + 30] {
    expect position(:dubai, :june, minute) is not none
    expect position(:dubai, :december, minute) is none
  }
}

// These are written out again, so that a slip in the page's own table is noticed.
table coordinates(city: City) -> (F64, F64) {
  :abu_dhabi      => (24.45, 54.38)
  :al_ain         => (24.21, 55.74)
  :dubai          => (25.20, 55.27)
  :fujairah       => (25.13, 56.33)
  :ras_al_khaimah => (25.79, 55.94)
  :sharjah        => (25.35, 55.42)
}

const month_lengths = [31, 28, 31, 30, 31, 30, 31, 31, 30, 31, 30, 31]

// The sun on the 21st of a month in 2027, by right ascension and sidereal time. It shares nothing
// with `position`.
fn almanac(city: City, month: Month, minute: Int) -> Sun {
  (latitude, longitude) = coordinates(city)

  // Days count from noon UTC on 1 January 2000, and the Emirates are four hours ahead of UTC.
  days = 9861.5 + F64(month_lengths[..Int(month)].sum() + 20) + F64(minute - 240) / 1440.0
  anomaly = (357.529 + 0.98560028 * days).to_radians()
  center = 1.915 * anomaly.sin() + 0.020 * (2.0 * anomaly).sin()
  ecliptic = (280.459 + 0.98564736 * days + center).to_radians()
  tilt = (23.439 - 0.00000036 * days).to_radians()
  ascension = (tilt.cos() * ecliptic.sin()).atan2(ecliptic.cos())
  declination = (tilt.sin() * ecliptic.sin()).asin()

  hour_angle = (280.46061837 + 360.98564736629 * days + longitude).to_radians() - ascension
  (sin, cos) = (latitude.to_radians().sin(), latitude.to_radians().cos())
  altitude = (sin * declination.sin() + cos * declination.cos() * hour_angle.cos()).asin()
  from_south = hour_angle.sin().atan2(hour_angle.cos() * sin - declination.tan() * cos)
  Sun { altitude: altitude.to_degrees(), azimuth: from_south.to_degrees() + 180.0 }
}

// The angle across the sky, since azimuths mean little when the sun is overhead.
fn degrees_apart(one: Sun, other: Sun) -> F64 {
  (a, b) = (one.altitude.to_radians(), other.altitude.to_radians())
  turn = (one.azimuth - other.azimuth).to_radians()
  min(1.0, a.sin() * b.sin() + a.cos() * b.cos() * turn.cos()).acos().to_degrees()
}

test "in every city and month, at every minute, the sun is where an almanac puts it" {
  (city, month) = (each(City.all), each(Month.all))
  for minute in 6 * 60..=19 * 60 {
    expected = almanac(city, month, minute)
    if position(city, month, minute) is some(sun) {
      expect degrees_apart(sun, expected) < 0.25
      expect 0.0 <= sun.azimuth < 360.0
    } else {
      expect expected.altitude < 1.25
    }
  }
}

// The sun climbs or sinks by less than a quarter of a degree in a minute.
test "the sun counts from when it's one degree high, at both ends of the day" {
  (city, month) = (each(City.all), each(Month.all))
  up = List.filled_by(24 * 60, minute => position(city, month, minute)).filter_map(sun => sun)
  for sun in [up[0], up[up.size - 1]] { expect 1.0 <= sun.altitude < 1.25 }
}
