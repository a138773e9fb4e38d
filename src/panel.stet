// The panel beside the map: the verdict on the open valves, and what the colors mean.
import extra/term_ui as ui
import extra/tui { Color, Run, Style }
import ./app { App }
import ./estimate { Assessment, Shade }
import ./flow { Caveat }
import ./picture
import ./units
import ./wording

const good = Style { color: :green, bold: true }
const bad = Style { color: :red, bold: true }
const warning = Style { color: :yellow }

// What the rest of the panel needs, with its gaps: the verdict, the legend, a caveat and one turn.
// A siphon as well takes one more. On 80 by 24 that still leaves one for the short rows.
fn reserved_rows(assessment: Assessment) -> Int {
  count = caveats(assessment).size
  4 + 7 + (1 + 3 * max(count, 1)) + 3 + if assessment.has_siphon() and count > 0 { 1 } else { 0 }
}

fn caveats(assessment: Assessment) -> List<Caveat> {
  Caveat.all.filter(caveat => assessment.has_caveat(caveat))
}

pub fn show(app: App) {
  ui.with_size(width: :fixed(30), (_, height) => ui.column(gap: 1, padding: (1, 0), () => {
    if next_step(app) is some(advice) { return ui.text(advice) }
    ui.column(() => {
      verdict(app)
      ui.column(
        height: :at_most(max(height - reserved_rows(app.assessment), 1)),
        () => short_rows(app),
      )
    })

    ui.column(() => legend(app))
    warnings(app.assessment)
    ui.with_size((_, rows) => turns(app, rows))
  }))
}

// Guides the agent until there's something to estimate.
fn next_step(app: App) -> Str? {
  design = app.design
  if design.tank is not none and not app.network.outlets.is_empty() { return none }
  if not design.plot.is_enclosed() and design.tank is none {
    "Move with the arrows, and press b at each corner of the plot in turn. The dots are 5 m apart."
  } else if design.survey.size < 3 and design.tank is none {
    "Press h to enter the ground's height at three or more places."
  } else if design.tank is none {
    "Press t to place the tank, on high ground."
  } else {
    "From the tank, press p to trace a main pipe. From the pipe, press d to trace a drip line."
  }
}

fn verdict(app: App) {
  (estimate, share) = (app.shown_estimate(), app.design.settings.share)
  running = app.running_valves()
  ui.label(
    if running.size == app.design.pipework.valves().size {
      "All valves open"
    } else {
      "Open: {wording.valves(app.network, running)}"
    },
    style: Style { bold: true },
  )
  if estimate.flows.all(flow => flow is none) {
    ui.label("No outlet is running", style: warning)
  } else {
    ui.label(
      "{wording.verdict(app.assessment)}, needs {share}%",
      style: if app.assessment.passes() { good } else { bad },
    )
    ui.label("{units.flow_range(estimate.weakest, estimate.strongest)} each")
    ui.label("{units.litres(estimate.total_flow())}/h in all")
  }
}

fn short_rows(app: App) {
  short = app.network.rows_where(outlet => app.shown_estimate().shades[outlet].is_short)
  if not short.is_empty() { ui.text("Too little: {wording.rows(short)}", style: warning) }
}

// The siphon comes first, since a short panel is cut from the bottom.
fn warnings(assessment: Assessment) {
  if not assessment.has_siphon() and caveats(assessment).is_empty() { return }
  ui.column(() => {
    if assessment.has_siphon() { ui.label("Fed through a siphon.", style: warning) }
    for caveat in caveats(assessment) { ui.text(caveat.message, style: warning) }
  })
}

const listed_turns = 5

// Lists as many turns as fit in these rows, always including the one on show.
fn turns(app: App, rows: Size) {
  suggestion = app.suggestion else return ui.text("Press g to see which valves to open together.")
  listed = (rows - 1).clamp(1, listed_turns)
  first = (app.turn else 0) / listed * listed
  heading = if app.design.settings.has_fall() {
    "Turns: {suggestion.turns.size}, refills: {suggestion.refills()}"
  } else {
    "Suggested turns: {suggestion.turns.size}"
  }

  ui.label(heading, style: Style { bold: true })
  for index in first..min(first + listed, suggestion.turns.size) {
    turn = suggestion.turns[index]
    line = "{index + 1}. {wording.time(turn.minutes())}: {wording.valves(app.network, turn.valves)}"
    (mark, color) = if turn.assessment.passes() { ('✓', Color.usual) } else { ('✗', Color.red) }
    ui.label("{mark} {line}", style: Style { color, reverse: app.turn == index })
  }
}

fn legend(app: App) {
  for shade in Shade.all.reversed() {
    count = app.shown_estimate().shades.count(each => each == shade)
    if shade == :off and count == 0 { continue }
    (glyph, color) = picture.look(shade)
    meaning = meaning(shade, app.shown_estimate().least_flow(shade))
    ui.styled_text(
      [
        Run { text: "{glyph} ", style: Style { color } },
        Run { text: meaning.pad_end(19) + count.with_commas().pad_start(7) },
      ],
      wraps: false,
    )
  }
}

fn meaning(shade: Shade, least: Int) -> Text {
  from = if least > 0 { "≥ {units.flow(least)}" } else { "" }
  match shade {
    :off => "valve closed"
    :ample => "full   {from}"
    :enough => "enough {from}"
    :weak => "low    {from}"
    :very_weak => "very low"
    :dry => "dry"
  }
}
