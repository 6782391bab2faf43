// A page test can't read an element's color, so these read the style sheet.
const style_sheet: [u8] = embed "../style.css"

type Look = light | dark
data Color { red: Int, green: Int, blue: Int }

// Returns the color of the first `light-dark(…)` after some text.
fn color_after(text: Str, look: Look) -> Color {
  rest = style_sheet.utf8_lossy().cut_text(text).1 else panic("the style sheet hasn't got that")
  code = rest.split('#').list()[1 + Int(look)]
  parts = [0, 2, 4].map(at => code[at..at + 2].parse_digits(16) else panic("that isn't a color"))
  Color { red: parts[0], green: parts[1], blue: parts[2] }
}

fn of_finalist(place: Int, look: Look) -> Color {
  color_after(".series-{place} \{ --series: light-dark(", look)
}

fn Color.is_violet(self) -> Bool { @blue > @green and @blue >= @red > @green }

fn Color.distance(self, other: Color) -> F64 {
  F64(@red - other.red).hypot(F64(@green - other.green)).hypot(F64(@blue - other.blue))
}

test "the buildings' shade is violet, and no finalist is" {
  look = each(Look.all)
  expect color_after("--building-shade: light-dark(", look).is_violet()
  for place in 0..4 { expect not of_finalist(place, look).is_violet() }
}

test "the second finalist's color is far from shade, water, the page and the other finalists" {
  look = each(Look.all)
  named = ["shade", "building-shade", "water", "panel"].map(
    it => color_after("--{it}: light-dark(", look)
  )
  for other in named + [0, 2, 3].map(place => of_finalist(place, look)) {
    expect of_finalist(1, look).distance(other) > 90.0
  }
}
