// The forms in which the agent types numbers.
import ./design { Capacity, Design, Dose, Litres, Percent, Rise, Settings, TimerStep }
import ./grid { Point }
import ./ground { Height, Metres }

pub table Topic | title: Str {
  height        | "Ground height"
  settings      | "Tank and watering"
}

// A field that's left empty keeps its current value.
pub data Field { label: Text, current: Text, typed: Text = "" }

pub data Form { topic: Topic, fields: List<Field>, problem: Text = "" }

pub data Invalid { message: Text }

pub fn Form.new(topic: Topic, design: Design, at: Point) -> Form {
  settings = design.settings
  fields: List<Field> = match topic {
    :height => [
      Field { label: "Height (m)", current: design.survey.get(at).map(h => "{h}") else "" },
    ]
    :settings => [
      Field { label: "Tank stand (m)", current: "{settings.stand}" },
      Field { label: "Depth of water in the tank (m)", current: "{settings.water_depth}" },
      Field { label: "Tank size (L)", current: "{settings.tank_litres}" },
      Field { label: "Weakest outlet's share (%)", current: "{settings.share}" },
      Field { label: "Water per outlet per day (L)", current: "{settings.daily_litres}" },
      Field { label: "Fall before a refill (m)", current: "{settings.fall}" },
      Field { label: "Timer step (min)", current: "{settings.timer_step}" },
    ]
  }

  Form { topic, fields }
}

// Returns the design with the form's answers in it.
pub fn Form.apply(self, take design: Design, at: Point) -> Design {
  match (@topic, @fields[..]) {
    (:height, [height]) =>
      design.survey[at] = Height.of(height.decimal<Metres>()) else height.refuse("-9999 to 9999")
    (:settings, [stand, depth, size, share, daily, fall, step]) => {
      stand_height = Rise.of(stand.decimal<Metres>()) else stand.refuse("0 to 100")
      water_depth = Rise.of(depth.decimal<Metres>()) else depth.refuse("0 to 100")
      design.settings = Settings {
        stand: stand_height,
        water_depth,
        tank_litres: Capacity.of(size.whole()) else size.refuse("1 to 1000000"),
        share: Percent.of(share.whole()) else share.refuse("1 to 100"),
        daily_litres: Dose.of(daily.decimal<Litres>()) else daily.refuse("0.01 to 1000"),
        fall: fall.within_depth(water_depth),
        timer_step: TimerStep.of(step.whole()) else step.refuse("1 to 60"),
      }
    }
    else => panic("a form keeps the fields that it was made with")
  }

  design
}

fn Field.within_depth(self, depth: Rise) -> Rise {
  fall = @decimal<Metres>()
  if 0 <= fall <= depth { fall } else { @refuse("0 to {depth}, the depth of water") }
}

fn Field.whole(self) -> Int { @answer().to_int() else @refuse("a whole number") }

fn Field.answer(self) -> Str {
  if @typed.is_blank() { @current } else { @typed.trim() }
}

fn Field.decimal<D: Decimal>(self) -> D {
  D.read(@answer()) else @refuse("a number with at most two decimals")
}

fn Field.refuse(self, wanted: Str) -> never {
  fail Invalid { message: "{@label} must be {wanted}." }
}
