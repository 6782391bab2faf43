// What a tree's shade is called. Where there are buildings, it's only the shade that the tree adds.
import ./state

pub data Terms {
  ranked_by: Text,
  meaning: Text,
  column: Text,
  on_card: Text,
  per_area: Text,
  on_chart: Text,
  // In the tip of a chart's dot, this comes before the percent.
  in_tip: Text,
}

const plain = Terms {
  ranked_by: "sidewalk shade",
  meaning: "Shade is the average share of the sidewalk in your hours.",
  column: "Shade",
  on_card: "Shaded sidewalk",
  per_area: "Per m² of shade",
  on_chart: "Shade",
  in_tip: "",
}

const added = Terms {
  ranked_by: "added shade",
  meaning: "Added shade is the average share of the sidewalk that only the trees shade in your hours.",
  column: "Added",
  on_card: "Added shade",
  per_area: "Per m² added",
  on_chart: "Added shade",
  in_tip: "adds ",
}

pub live shade = if state.has_buildings { added } else { plain }
