// What the screen shows.
import extra/term_ui as ui
import extra/tui { Style }
import ./app { App }
import ./estimate { is_above_water }
import ./ground { Ground }
import ./keys
import ./panel
import ./picture { Picture }
import ./units

// This runs again after every key, so change the design only inside a handler.
pub fn show(edit app: App) {
  title_bar(app)
  if app.page is not none { return text_page(edit app) }
  ui.row(height: :fill, () => {
    map(edit app)
    panel.show(app)
  })

  status_line(app)
  for line in hints(app) { ui.label(line, style: Style { dim: true }) }
  keys.handle(edit app)
  form_dialog(edit app)
}

fn text_page(edit app: App) {
  page = copy app.page else return
  ui.scroll_list("page", page.lines.size, index => ui.text(page.lines[index]))
  offer = if page.can_print { "p quit and print the kit list  " } else { "" }
  ui.label("arrows scroll  {offer}Esc back", style: Style { dim: true })
  if ui.is_pressed(:escape) or ui.is_pressed(:char('q')) { app.page = none }
  if page.can_print and ui.is_pressed(:char('p')) {
    app.prints_on_exit = true
    ui.quit()
  }
}

fn title_bar(app: App) {
  problem = app.save_problem else return ui.label(title(app), style: Style { reverse: true })
  ui.label(" NOT SAVED: {problem}", style: Style { color: :red, reverse: true, bold: true })
}

fn title(app: App) -> Text {
  var text = " Drip kit designer"
  if app.design.plot.is_simple() { text.add(" · {app.design.plot.area().with_commas()} m²") }
  if app.catalog.is_sample { text.add(" · sample tables") }
  if Ground(app.design.survey).is_from_line() { text.add(" · heights in a line") }
  if app.design.settings.has_fall() { text.add(" · tank {app.level.name}") }
  text
}

fn hints(app: App) -> [Text; 2] {
  pen = app.pen else return [
    "b corner  h height  t tank  p pipe  d drip  r repeat  v valve  x erase  w level",
    "g turns  k kit list  o open/close  s settings  u undo  +/- zoom  ? help  q quit",
  ]
  match pen.tool {
    :tube(id) => [
      "Laying {pen.links.size} m of {app.catalog.tubes[id].name}",
      "arrows trace (Shift 5 m)  Tab change tube  Enter lay  Esc cancel",
    ]
    :eraser => ["Erasing {pen.links.size} m", "arrows trace (Shift 5 m)  Enter erase  Esc cancel"]
  }
}

fn map(edit app: App) {
  ui.with_size((columns, rows) => {
    // Following the cursor a second time changes nothing, so it's safe outside a handler.
    app.camera.follow(app.cursor, (columns, rows))
    ui.canvas((edit frame) => frame = map_picture(app, frame.columns, frame.rows).frame())
  })
}

fn map_picture(app: App, columns: Size, rows: Size) -> Picture {
  claim result.camera == app.camera and result.columns == columns and result.rows == rows

  // An outlet that's above the water, or dry for another reason, has a ×, whatever else is drawn.
  claim every i, outlet in app.network.outlets {
    if is_above_water(outlet, app.network, app.level)
        or app.shown_estimate().shades.get(i) == :dry {
      result.shows_dry(outlet.place)
    }
  }

  var picture = Picture(app.camera, columns, rows)
  picture.draw_design(app.design.value, app.catalog.value)
  picture.draw_outlets(app.network, app.shown_estimate().shades)
  picture.draw_controls(app.design, app.closed)
  picture.draw_labels(app.design, app.network)
  if app.pen is some(pen) { picture.draw_pen(pen) }
  picture.uncover_dry(app.network, app.shown_estimate().shades)
  picture.draw_cursor(app.cursor)
  picture
}

fn status_line(app: App) {
  if not app.notice.is_empty() { return ui.label(app.notice, style: Style { bold: true }) }
  height = Ground(app.design.survey).height_mm(app.cursor.place())
  var status = "({app.cursor.x}, {app.cursor.y})  ground {units.metres(height)}"
  if app.design.water_level_mm(app.level) is some(level) {
    side = if height <= level { "below" } else { "above" }
    status.add(", {units.metres((level - height).abs())} {side} the water")
  }

  ui.label(status + (nearest_outlet(app) else ""))
}

// Describes the outlet that's closest to the cursor, if one is within half a metre.
fn nearest_outlet(app: App) -> Text? {
  here = app.cursor.place()
  outlets = app.network.outlets
  nearest = try outlets.find_min_by(outlet => outlet.place.steps_to(here))
  if outlets[nearest].place.steps_to(here) > 50 { return none }
  row = app.network.rows.find_where(row => row.first <= nearest < row.end)
    else panic("every outlet is in a row")
  reading = if app.shown_estimate().shades[nearest] == :dry {
    "dry"
  } else {
    app.shown_estimate().flows[nearest].map(flow => units.flow(flow)) else "off"
  }

  "  row {row + 1}: {reading}"
}

fn form_dialog(edit app: App) {
  edit form = app.form else return
  var is_submitted = false, is_canceled = false
  ui.dialog("form", form.topic.title, width: :fixed(56), () => {
    for edit field in form.fields {
      ui.row(gap: 1, () => {
        ui.label(field.label, width: :fixed(36))
        if ui.text_input(field.label, edit field.typed, placeholder: field.current) {
          is_submitted = true
        }
      })
    }

    if not form.problem.is_empty() { ui.text(form.problem, style: Style { color: :red }) }
    next = if form.fields.size > 1 { "Tab next  " } else { "" }
    ui.label("{next}Enter accept  Esc cancel", style: Style { dim: true })
    if ui.is_pressed(:escape) { is_canceled = true }
  })

  if is_submitted { app.submit_form() }
  if is_canceled { app.form = none }
}
