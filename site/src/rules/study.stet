// Everything that a planner has entered.
import codec
import json { Json }
import ./growth { Age }
import ./ranking { Filters }
import ./shortlist { Shortlist }
import ./street { Street }
import ./times { Times }

pub data Study {
  street: Street = Street {},
  times: Times = Times {},
  age: Age = 15,
  filters: Filters = Filters {},
  finalists: Shortlist = Shortlist(),
}

pub Study is Json

pub fn Study.to_link(self) -> Text { codec.base64_url(json.encode(self)) }

// Returns none if the text is damaged, or has a value that's out of range.
pub fn Study.from_link(code: Str) -> Study? {
  bytes = try codec.from_base64_exact(code, codec.base64_url_safe)
  json.try_decode<Study>(try bytes.utf8())
}

test "any study reads back from its link" (study: Study) {
  expect Study.from_link(study.to_link()) == study
}

test "a link can't hold the same finalist twice" {
  expect Study.from_link(codec.base64_url(`{"finalists":{"trees":["oryx_thorn"]}}`)) is not none
  expect Study.from_link(codec.base64_url(`{"finalists":{"trees":["oryx_thorn","oryx_thorn"]}}`))
    is none
}

test "a link can hold a value at its limit, but none beyond it" {
  for (template, allowed, refused) in [
    (`{"age":?}`, "40", "41"),
    (`{"street":{"heading":?}}`, "359", "360"),
    (`{"street":{"block":?}}`, "300", "300.1"),
    (`{"street":{"trunks":?}}`, `"by_curb"`, `"on_road"`),
    (`{"street":{"spacing":?}}`, "3", "2.9"),
    (`{"street":{"near_height":?}}`, "200", "200.1"),
    (`{"street":{"far_height":?}}`, "200", "200.1"),
    (`{"street":{"far_setback":?}}`, "60", "60.1"),
    (`{"times":{"hours":[?]}}`, "18", "19"),
    (`{"filters":{"liters":?}}`, "0", "-1"),
    (
      `{"finalists":{"trees":["oryx_thorn","dhow_sail","honey_veil",?]}}`,
      `"divers_fig"`,
      `"divers_fig","majlis_dome"`,
    ),
  ] {
    expect Study.from_link(codec.base64_url(template.replace("?", allowed))) is not none
    expect Study.from_link(codec.base64_url(template.replace("?", refused))) is none
  }
}
