// The state of the editor, and what the agent can do to it. There are no ports here.
import ./camera { Camera }
import ./catalog { Catalog, Role, TubeId }
import ./design { Design, Level, Percent }
import ./estimate { Assessment, Estimate, is_above_water }
import ./form { Form, Topic }
import ./grid { Direction, Link, Point }
import ./network { Network, ValveId, tap }
import ./pen { Pen }
import ./report
import ./schedule { Schedule }

pub data Page { lines: List<Text>, can_print: Bool }

pub type App {
  // The state is copied for every key, so anything large is Frozen.
  pub readonly catalog: Frozen<Catalog>,
  pub readonly design: Frozen<Design>,
  // Counts the changes to the design since it was opened, including undos.
  pub readonly revision: Int = 0,
  pub save_problem: Text? = none,
  // These two follow from the design and the closed valves.
  pub readonly network: Frozen<Network>,
  pub readonly assessment: Assessment,
  pub readonly closed: Set<Point> = Set(),
  // The level that the map shows.
  pub readonly level: Level = :low,
  // This takes many estimates, so it's only worked out when it's asked for.
  pub readonly suggestion: Frozen<Schedule>? = none,
  // The suggested turn that the valves are set for.
  pub readonly turn: Size? = none,
  pub readonly cursor: Point,
  pub camera: Camera,
  pub readonly pen: Pen? = none,
  // The report or the help, while that covers the map.
  pub page: Frozen<Page>? = none,
  pub prints_on_exit: Bool = false,
  pub form: Form? = none,
  // What the last key did, or why it was refused.
  pub notice: Text = "",
  // The tube that was last chosen for each role.
  chosen: Map<Role, TubeId> = Map(),
  last_laid: Pen? = none,
  // Where a corner was in the order, if the last change was to delete it.
  corner_gap: Size? = none,
  undo_stack: List<Frozen<Design>> = [],
  redo_stack: List<Frozen<Design>> = [],
}
  // What's shown and printed is never out of date.
  claim identical(@network.value, Network(@design, @catalog))
  claim identical(@assessment, assessment_for(@network, @catalog, @closed, @design.settings.share))
  claim if @suggestion is some(plan) {
    identical(plan.value, schedule.suggest(@network, @catalog, @design.settings))
  }
  // An outlet above the water is always rated dry.
  claim every i, outlet in @network.outlets {
    every level: Level {
      if is_above_water(outlet, @network, level) { @assessment.at(level).shades.get(i) == :dry }
    }
  }
  // A save is due when the revision has moved on, so no change to the design may leave it behind.
  claim every method {
    @revision > old @revision or (@revision == old @revision and identical(@design, old @design))
  }

pub fn App.new(take design: Design, take catalog: Catalog) -> App {
  cursor = design.tank else design.plot.corners.first() else Point { x: 0, y: 0 }
  network = Network(design, catalog)
  assessment = assessment_for(network, catalog, Set(), design.settings.share)
  App {
    catalog: Frozen.of(catalog),
    design: Frozen.of(design),
    network: Frozen.of(network),
    assessment,
    cursor,
    camera: Camera.starting_at(cursor),
  }
}

fn assessment_for(
  network: Network,
  catalog: Catalog,
  closed: Set<Point>,
  share: Percent,
) -> Assessment {
  Assessment(network, catalog, open_valves(network, closed), share)
}

// Whether the design has been changed since it was opened, even if that was undone.
pub fn App.was_changed(self) -> Bool { @revision != 0 }

pub fn App.shown_estimate(self) -> read Estimate { @assessment.at(@level) }

fn open_valves(network: Network, closed: Set<Point>) -> List<Bool> {
  network.valves.map(valve => not (valve.at is some(at) and closed.has(at)))
}

// Returns the drawn valves that are joined to the tank, and open along with all those on the way.
pub fn App.running_valves(self) -> List<ValveId> {
  is_open = open_valves(@network, @closed)
  var running = List<ValveId>()
  for id in 0..is_open.size {
    route = @network.route(id)
    if id != tap and route.has(tap) and route.all(valve => is_open[valve]) { running.push(id) }
  }

  running
}

pub fn App.turn_valve(edit self) {
  if not @design.pipework.has_valve(@cursor) {
    return @tell("Move to a valve to open or close it.")
  }

  var closed = copy @closed
  if closed.has(@cursor) { _ = closed.swap_remove(@cursor) } else { closed.add(@cursor) }
  @close_only(closed)
}

pub fn App.open_all(edit self) { @close_only(Set()) }

pub fn App.switch_level(edit self) {
  if not @design.settings.has_fall() {
    return @tell("The tank is kept topped up. Press s to set a fall before a refill.")
  }

  @level = if @level == :low { :full } else { :low }
}

// Sets the valves for the next of the suggested turns.
pub fn App.next_turn(edit self) {
  suggestion = @suggest()
  if suggestion.turns.is_empty() { return @tell("Join a drip line to the tank first.") }
  next = if @turn is some(current) { (current + 1) % suggestion.turns.size } else { 0 }
  var closed = Set<Point>()
  for id, valve in @network.valves {
    if not suggestion.turns[next].valves.has(id) and valve.at is some(at) { closed.add(at) }
  }

  @close_only(closed)
  @turn = next
}

pub fn App.report(edit self) -> Text {
  suggestion = @suggest()
  report.report(@design, @catalog, @network, suggestion)
}

pub fn App.open_page(edit self, text: Str, can_print: Bool) {
  @page = Frozen.of(Page { lines: text.lines().map(line => copy line), can_print })
}

fn App.suggest(edit self) -> Frozen<Schedule> {
  suggestion = @suggestion else Frozen.of(schedule.suggest(@network, @catalog, @design.settings))
  @suggestion = suggestion
  suggestion
}

pub fn App.move(edit self, direction: Direction, metres: Size) {
  for _ in 0..metres {
    next = @cursor.step(direction) else return
    if edit @pen is some(pen) { pen.trace(Link { from: @cursor, direction }) }
    @cursor = next
  }
}

pub fn App.start_tube(edit self, role: Role) {
  @pen = Pen { tool: :tube(@chosen.get(role) else @catalog.with_role(role)[0]) }
}

pub fn App.start_erasing(edit self) { @pen = Pen { tool: :eraser } }

// Changes the pen's tube to the next one of the same role.
pub fn App.next_tube(edit self) {
  edit pen = @pen else return
  :tube(current) = pen.tool else return
  role = @catalog.role(current)
  choices = @catalog.with_role(role)
  next = choices.first_where(id => id > current) else choices[0]
  pen.tool = :tube(next)
  @chosen[role] = next
}

// If the path is refused, the pen stays down so that it can be mended.
pub fn App.finish_pen(edit self) {
  pen = copy @pen else return
  if not @draw(pen) { return }
  @pen = none
  if pen.tool is :tube(_) and not pen.links.is_empty() { @last_laid = pen }
}

pub fn App.cancel_pen(edit self) { @pen = none }

// Lays the last tube again from the cursor, which makes a field of rows quick to draw.
pub fn App.repeat(edit self) {
  last = @last_laid else return @tell("Draw a pipe or a drip line first.")
  _ = @draw(last.moved_to(@cursor) else return @tell("That would leave the sheet."))
}

// Returns false if it's refused.
fn App.draw(edit self, pen: Pen) -> Bool {
  var changed = copy @design.value
  pen.apply(edit changed.pipework) catch refusal {
    @tell(refusal.message)
    return false
  }

  @commit(changed)
  true
}

pub fn App.add_valve(edit self) {
  var changed = copy @design.value
  changed.add_valve(@cursor) catch refusal { return @tell(refusal.message) }
  @commit(changed)
}

pub fn App.place_tank(edit self) {
  var changed = copy @design.value
  changed.place_tank(@cursor) catch refusal { return @tell(refusal.message) }
  @commit(changed)
  @tell("The tank is on a {@design.settings.stand} m stand. Press s to change that.")
}

pub fn App.add_corner(edit self) {
  if @design.plot.corners.has(@cursor) { return @tell("There's a corner here already.") }
  var changed = copy @design.value
  changed.plot.corners.insert(@corner_gap else changed.plot.corners.size, @cursor)
  @commit(changed)
}

pub fn App.delete_mark(edit self) {
  var changed = copy @design.value, gap: Size? = none
  if changed.pipework.has_valve(@cursor) {
    changed.pipework.remove_valve(@cursor)
  } else if changed.survey.has(@cursor) {
    changed.survey.retain((point, _) => point != @cursor)
  } else if changed.plot.corners.find(@cursor) is some(at) {
    _ = changed.plot.corners.remove(at)
    gap = at
  } else {
    return @tell("There's no valve, height or corner here. Use x to erase a tube.")
  }

  @commit(changed)
  @corner_gap = gap
}

pub fn App.open_form(edit self, topic: Topic) { @form = Form(topic, @design.value, @cursor) }

// The form stays open if an answer is refused.
pub fn App.submit_form(edit self) {
  edit open = @form else return
  changed = open.apply(@design.value, @cursor) catch invalid {
    open.problem = invalid.message
    return
  }

  @form = none
  @commit(changed)
}

pub fn App.undo(edit self) {
  earlier = @undo_stack.pop() else return @tell("There's nothing to undo.")
  @redo_stack.push(@design)
  @show(earlier)
}

pub fn App.redo(edit self) {
  later = @redo_stack.pop() else return @tell("There's nothing to redo.")
  @undo_stack.push(@design)
  @show(later)
}

fn App.tell(edit self, message: Str) { @notice = message }

// Makes a change that can be undone.
fn App.commit(edit self, take changed: Design) {
  if changed == @design.value { return }
  @undo_stack.push(@design)
  @redo_stack.clear()
  @show(Frozen.of(changed))
}

fn App.show(edit self, take design: Frozen<Design>) {
  @design = design
  @revision += 1
  @corner_gap = none
  @suggestion = none
  @network = Frozen.of(Network(@design, @catalog))
  @closed.retain(point => @design.pipework.has_valve(point))
  @turn = none
  @assessment = assessment_for(@network, @catalog, @closed, @design.settings.share)
}

fn App.close_only(edit self, take closed: Set<Point>) {
  @closed = closed
  @turn = none
  @assessment = assessment_for(@network, @catalog, @closed, @design.settings.share)
}
