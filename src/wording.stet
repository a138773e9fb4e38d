// Phrases that the screen and the printed report share.
import ./estimate { Assessment }
import ./grid { Point }
import ./network { Network, ValveId, tap }

pub fn verdict(assessment: Assessment) -> Text {
  "{if assessment.passes() { "PASSES" } else { "FAILS" }} at {assessment.percent()}%"
}

// The tap is open whenever a valve is, so it's only named if it's alone.
pub fn valves(network: Network, ids: [ValveId]) -> Text {
  names = ids.filter(id => id != tap).map(id => network.valves[id].name)
  if names.is_empty() { "tank tap only" } else { names.join(" + ") }
}

pub fn time(minutes: Int?) -> Text {
  total = minutes else return "no water"
  if total < 60 { "{total} min" } else { "{total / 60} h {(total % 60).zero_pad(2)} min" }
}

pub fn repeats(count: Size) -> Text {
  if count == 1 { "once" } else { "{count} times" }
}

pub fn position(point: Point) -> Text { "({point.x}, {point.y})" }

// Takes the rows' positions in rising order.
pub fn rows(indexes: [Size]) -> Text {
  var parts = List<Text>(), first = 0
  for i, index in indexes {
    if indexes.get(i + 1) == index + 1 { continue }
    parts.push(if i == first { "{index + 1}" } else { "{indexes[first] + 1}-{index + 1}" })
    first = i + 1
  }

  "{if indexes.size == 1 { "row" } else { "rows" }} {parts.join(", ")}"
}

expect rows([4]) == "row 5" and rows([0, 1, 2, 6, 8, 9]) == "rows 1-3, 7, 9-10"
expect time(59) == "59 min" and time(65) == "1 h 05 min"
