// Phrases that the screen and the printed report share.
import ./estimate { Estimate }
import ./network { Network, ValveId }

pub fn verdict(estimate: Estimate) -> Text {
  "{if estimate.passes { "PASSES" } else { "FAILS" }} at {estimate.percent()}%"
}

pub fn valves(network: Network, ids: [ValveId]) -> Text {
  if ids.is_empty() { "none" } else { ids.map(id => network.valves[id].name).join(" + ") }
}

// Takes the rows' positions in rising order.
pub fn rows(indexes: [Size]) -> Text {
  var parts = List<Text>(), first = 0
  for i, index in indexes {
    if indexes.get(i + 1) == index + 1 { continue }
    parts.push(if i == first { "{index + 1}" } else { "{indexes[first] + 1}-{index + 1}" })
    first = i + 1
  }

  "{if indexes.size == 1 { "row" } else { "rows" }} {parts.join(", ")}"
}

expect rows([4]) == "row 5" and rows([0, 1, 2, 6, 8, 9]) == "rows 1-3, 7, 9-10"
