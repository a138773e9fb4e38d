// A table of two columns, read by drawing straight lines between its rows.

data Row { x: F64, y: F64 }

// A curve starts at (0, 0), and never falls.
pub type Curve { rows: List<Row> = [Row { x: 0.0, y: 0.0 }] } where not rows.is_empty()

// A curve's value at some x, and its slope there.
pub data Tangent { value: F64, slope: F64 }

pub fn Curve.new() -> Curve { Curve {} }

// Returns false, and adds nothing, unless x is above the last row's and y isn't below it.
pub fn Curve.add(edit self, x: F64, y: F64) -> Bool {
  if not (x > @last_x() and y >= @last_y()) { return false }
  @rows.push(Row { x, y })
  true
}

// Returns the x of the first row that was added.
pub fn Curve.first_x(self) -> F64 {
  require @rows.size >= 2

  @rows[1].x
}

pub fn Curve.last_x(self) -> F64 { @rows[@rows.size - 1].x }
pub fn Curve.last_y(self) -> F64 { @rows[@rows.size - 1].y }

// Beyond either end, the nearest line carries on.
pub fn Curve.at(self, x: F64) -> Tangent {
  require @rows.size >= 2

  var end = 1
  while end < @rows.size - 1 and @rows[end].x < x { end += 1 }
  (low, high) = (@rows[end - 1], @rows[end])
  slope = (high.y - low.y) / (high.x - low.x)
  Tangent { value: low.y + slope * (x - low.x), slope }
}

test "a curve joins its rows, from zero and past the last" {
  var curve = Curve()
  expect curve.add(1.0, 4.0) and curve.add(3.0, 5.0)
  expect not curve.add(3.0, 6.0) and not curve.add(4.0, 4.5)
  expect curve.at(0.5) == Tangent { value: 2.0, slope: 4.0 }
  expect curve.at(2.0).value == 4.5 and curve.at(5.0).value == 6.0
}
