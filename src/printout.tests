// Prints a design's report and reads it back, for the other tests to use.
import ./catalog { Catalog }
import ./design { Design }
import ./network { Network }
import ./report { report }
import ./schedule

pub fn printed(design: Design, catalog: Catalog = Catalog.sample()) -> Text {
  network = Network(design, catalog)
  report(design, catalog, network, schedule.suggest(network, catalog, design.settings))
}

// Returns the cells of each line in a section of the page.
pub fn section(page: Str, title: Str) -> List<List<Text>> {
  (_, some(rest)) = page.cut_text("{title}\n") else return []
  rest.cut_text("\n\n").0.lines().map(line => {
    line.split_text("  ").map(cell => copy cell.trim()).filter(cell => not cell.is_empty())
  })
}

pub fn number(text: Str) -> Int {
  text.replace(",", "").to_int() else panic("{text} isn't a number")
}

pub fn minutes(time: Str) -> Int {
  match time.words().list() {
    ["no", "water"] => 0
    [count, "min"] => number(count)
    [hours, "h", count, "min"] => number(hours) * 60 + number(count)
    else => panic("{time} isn't a time")
  }
}

// Returns each turn's cell under this heading of the watering table.
pub fn column(page: Str, heading: Str) -> List<Text> {
  lines = section(page, "WATERING TIMES")
  headings = lines.first() else return []
  index = headings.find_where(cell => cell == heading) else panic("there's no {heading} column")
  lines.filter(cells => cells[0].to_int() is not none).map(cells => cells[index])
}

pub fn refill_lines(page: Str) -> List<Text> {
  page.lines().filter(line => line.contains(" refill ")).map(line => copy line)
}

// Returns the rest of the line that starts with these words.
pub fn line_after(page: Str, words: Str) -> Text? {
  copy (try page.cut_text("\n{words}").1).cut('\n').0
}

// Returns the lines under WARNINGS that have these words.
pub fn warned(page: Str, words: Str) -> List<Text> {
  section(page, "WARNINGS").map(cells => cells[0]).filter(line => line.contains(words))
}

// Returns the numbers in a warning such as "- Too little water: rows 1-3, 7."
pub fn rows_warned_of(page: Str, problem: Str) -> List<Int> {
  (_, some(rest)) = page.cut_text("- {problem}: row") else return []
  var numbers = List<Int>()
  for part in rest.cut('.').0.trim_prefix("s").split(',') {
    (first, last) = part.trim().cut('-')
    for row in number(first)..=number(last else first) { numbers.push(row) }
  }

  numbers
}

pub const line_warning = "- The heights are nearly in a line, so the ground is taken to be level across it. Enter one to the side."

pub const beyond_warning = "- Some heads or flows are beyond the tables, so they're a guess."

pub fn clock_warning(step: Int, turn: Int) -> Text {
  "- The tank can't last one timer step ({step} min) of turn {turn}, so time its pauses by a clock."
}
