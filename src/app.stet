// The state of the editor, and what the agent can do to it. There are no ports here.
import ./camera { Camera }
import ./design { Design }
import ./form { Form, Topic }
import ./grid { Direction, Point }

pub type App {
  // The state is copied for every key, so anything large is Frozen.
  pub readonly design: Frozen<Design>,
  pub readonly cursor: Point = Point { x: 0, y: 0 },
  pub camera: Camera = Camera {},
  pub form: Form? = none,
  // What the last key did, or why it was refused.
  pub notice: Text = "",
  undo_stack: List<Frozen<Design>> = [],
  redo_stack: List<Frozen<Design>> = [],
}

pub fn App.new(take design: Design) -> App { App { design: Frozen.of(design) } }

pub fn App.move(edit self, direction: Direction, metres: Size) {
  for _ in 0..metres { @cursor = @cursor.step(direction) else return }
}

pub fn App.add_corner(edit self) {
  if @design.plot.corners.has(@cursor) { return @tell("There's a corner here already.") }
  var changed = copy @design.value
  changed.plot.corners.push(@cursor)
  @commit(changed)
}

pub fn App.delete_mark(edit self) {
  var changed = copy @design.value
  if changed.survey.has(@cursor) {
    changed.survey.retain((point, _) => point != @cursor)
  } else if changed.plot.corners.find(@cursor) is some(at) {
    _ = changed.plot.corners.remove(at)
  } else {
    return @tell("There's no height or corner here.")
  }

  @commit(changed)
}

pub fn App.open_form(edit self, topic: Topic) { @form = Form(topic, @design.value, @cursor) }

// The form stays open if an answer is refused.
pub fn App.submit_form(edit self) {
  edit open = @form else return
  changed = open.apply(@design.value, @cursor) catch invalid {
    open.problem = invalid.message
    return
  }

  @form = none
  @commit(changed)
}

pub fn App.undo(edit self) {
  earlier = @undo_stack.pop() else return @tell("There's nothing to undo.")
  @redo_stack.push(@design)
  @show(earlier)
}

pub fn App.redo(edit self) {
  later = @redo_stack.pop() else return @tell("There's nothing to redo.")
  @undo_stack.push(@design)
  @show(later)
}

fn App.tell(edit self, message: Str) { @notice = message }

// Makes a change that can be undone.
fn App.commit(edit self, take changed: Design) {
  if changed == @design.value { return }
  @undo_stack.push(@design)
  @redo_stack.clear()
  @show(Frozen.of(changed))
}

fn App.show(edit self, take design: Frozen<Design>) { @design = design }
