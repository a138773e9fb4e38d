// The forms in which the agent types numbers.
import ./design { Design }
import ./grid { Point }
import ./ground { Height, Metres }

pub table Topic | title: Str {
  height        | "Ground height"
}

// A field that's left empty keeps its current value.
pub data Field { label: Text, current: Text, typed: Text = "" }

pub data Form { topic: Topic, fields: List<Field>, problem: Text = "" }

pub data Invalid { message: Text }

pub fn Form.new(topic: Topic, design: Design, at: Point) -> Form {
  fields: List<Field> = match topic {
    :height => [
      Field { label: "Height (m)", current: design.survey.get(at).map(h => "{h}") else "" },
    ]
  }

  Form { topic, fields }
}

// Returns the design with the form's answers in it.
pub fn Form.apply(self, take design: Design, at: Point) -> Design {
  match @topic {
    :height =>
      design.survey[at] = Height.of(@fields[0].decimal()) else @fields[0].refuse("-9999 to 9999")
  }

  design
}

fn Field.answer(self) -> Str {
  if @typed.is_blank() { @current } else { @typed.trim() }
}

fn Field.decimal(self) -> Metres {
  Metres.read(@answer()) else @refuse("a number with at most two decimals")
}

fn Field.refuse(self, wanted: Str) -> never {
  fail Invalid { message: "{@label} must be {wanted}." }
}
