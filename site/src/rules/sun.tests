// The answers are for 2027, from a separate calculation by right ascension and sidereal time.
const references: List<(City, Month, Int, F64, F64)> = [
  (:abu_dhabi, :june, 8 * 60, 30.2, 76.1),
  (:abu_dhabi, :july, 16 * 60, 41.4, 276.4),
  (:dubai, :december, 12 * 60 + 15, 41.4, 179.5),
  (:dubai, :march, 10 * 60, 46.7, 119.7),
  (:fujairah, :october, 17 * 60, 8.5, 253.8),
  (:al_ain, :february, 14 * 60, 48.9, 214.7),
  (:ras_al_khaimah, :september, 7 * 60, 11.7, 94.8),
  (:sharjah, :may, 18 * 60, 11.7, 287.0),
  (:sharjah, :january, 9 * 60, 21.9, 126.7),
  (:al_ain, :april, 15 * 60, 49.2, 259.8),
  (:dubai, :august, 10 * 60, 54.0, 104.6),
  (:fujairah, :november, 11 * 60, 42.7, 160.5),
]

test "the sun is within half a degree of a fuller calculation" {
  for (city, month, minute, altitude, azimuth) in references {
    sun = position(city, month, minute) else panic("the sun is up then")
    expect (sun.altitude - altitude).abs() < 0.5
    expect (sun.azimuth - azimuth).abs() < 0.5
  }
}

test "at half past six the sun is up in June, and down in December" {
  for minute in [6 * 60 + 30, 18 * 60 + 30] {
    expect position(:dubai, :june, minute) is not none
    expect position(:dubai, :december, minute) is none
  }
}
