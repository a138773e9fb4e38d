// Estimates the height of the ground anywhere from a few surveyed heights.
//
// A plane is fitted to the survey, so that an even slope carries on past the last height entered.
// What the plane misses at each surveyed point is then spread around that point, so that the ground
// passes through every height exactly.
import big { Integer }
import ./grid { Place, Point }

pub type Metres = Decimal(2)

// Heights may be from any datum, including sea level.
pub type Height = Metres where -9999 <= it <= 9999

pub type Survey = Map<Point, Height>

// All in metres.
data Sample { x: F64, y: F64, height: F64 }
data Plane { center: Sample, slope_x: F64, slope_y: F64 }

pub type Ground { plane: Plane, residuals: List<Sample>, is_line: Bool }

// With no heights, the ground is level at 0.
pub fn Ground.new(survey: Survey) -> Ground {
  samples = survey.map((point, height) => Sample {
    x: F64(point.x),
    y: F64(point.y),
    height: F64(height.units) / 100.0,
  })

  is_line = Spread(survey.keys()).is_line()
  plane = fit_plane(samples, is_line)
  residuals = samples.map(sample => Sample {
    ..sample,
    height: sample.height - plane.height(sample.x, sample.y),
  })

  Ground { plane, residuals, is_line }
}

pub fn Ground.height_mm(self, place: Place) -> Int {
  (x, y) = (F64(place.x) / 100.0, F64(place.y) / 100.0)
  height = @plane.height(x, y) + @residual(x, y)
  (height * 1000.0).round().to_int() else panic("heights and distances are bounded")
}

// Whether there are two or more heights, but they give no slope across their line.
pub fn Ground.is_from_line(self) -> Bool { @is_line }

// Turning or mirroring a plot never changes whether its heights are in a line. A quarter turn and
// one mirror, repeated, give every way that it can face.
pub proof fn facing_is_ignored(survey: Survey, faced: Survey) {
  require faced.keys() == survey.keys().map(point => Point { x: -point.y, y: point.x })
    or faced.keys() == survey.keys().map(point => Point { x: -point.x, y: point.y })
  claim Ground(faced).is_from_line() == Ground(survey).is_from_line()

  (before, after) = (survey.keys(), faced.keys())
  if after == before.map(point => Point { x: -point.y, y: point.x }) {
    turning_swaps_the_sums(before, after)
  } else {
    mirroring_keeps_the_sums(before, after)
  }
}

proof fn turning_swaps_the_sums(before: [Point], after: [Point]) {
  require after == before.map(point => Point { x: -point.y, y: point.x })
  claim after.sum(p => p.x) == -before.sum(p => p.y) and after.sum(p => p.y) == before.sum(p => p.x)
  claim after.sum(p => p.x * p.x) == before.sum(p => p.y * p.y)
  claim after.sum(p => p.y * p.y) == before.sum(p => p.x * p.x)
  claim after.sum(p => p.x * p.y) == -before.sum(p => p.x * p.y)

  if before.size > 0 { turning_swaps_the_sums(before[1..], after[1..]) }
}

proof fn mirroring_keeps_the_sums(before: [Point], after: [Point]) {
  require after == before.map(point => Point { x: -point.x, y: point.y })
  claim after.sum(p => p.x) == -before.sum(p => p.x) and after.sum(p => p.y) == before.sum(p => p.y)
  claim after.sum(p => p.x * p.x) == before.sum(p => p.x * p.x)
  claim after.sum(p => p.y * p.y) == before.sum(p => p.y * p.y)
  claim after.sum(p => p.x * p.y) == -before.sum(p => p.x * p.y)

  if before.size > 0 { mirroring_keeps_the_sums(before[1..], after[1..]) }
}

// Weights each surveyed point by the inverse square of its distance.
fn Ground.residual(self, x: F64, y: F64) -> F64 {
  if @residuals.is_empty() { return 0.0 }
  var total = 0.0, weights = 0.0
  for sample in @residuals {
    distance_squared = (sample.x - x).powi(2) + (sample.y - y).powi(2)
    if distance_squared == 0.0 { return sample.height }
    total += sample.height / distance_squared
    weights += 1.0 / distance_squared
  }

  total / weights
}

fn Plane.height(self, x: F64, y: F64) -> F64 {
  @center.height + @slope_x * (x - @center.x) + @slope_y * (y - @center.y)
}

// A least-squares fit, made along the survey's long axis and then across it.
fn fit_plane(samples: [Sample], is_line: Bool) -> Plane {
  if samples.size < 2 {
    center = samples.first() else Sample { x: 0.0, y: 0.0, height: 0.0 }
    return Plane { center, slope_x: 0.0, slope_y: 0.0 }
  }

  center = Sample {
    x: mean(samples, s => s.x),
    y: mean(samples, s => s.y),
    height: mean(samples, s => s.height),
  }

  offsets = samples.map(s => Sample {
    x: s.x - center.x,
    y: s.y - center.y,
    height: s.height - center.height,
  })

  angle =
    (2.0 * mean(offsets, s => s.x * s.y)).atan2(mean(offsets, s => s.x * s.x - s.y * s.y)) / 2.0
  (cos, sin) = (angle.cos(), angle.sin())
  turned = offsets.map(s => Sample { ..s, x: s.x * cos + s.y * sin, y: s.y * cos - s.x * sin })

  (spread_along, spread_across) = (mean(turned, s => s.x * s.x), mean(turned, s => s.y * s.y))
  along = mean(turned, s => s.x * s.height) / spread_along

  // Heights that lie nearly in a line say nothing about the slope across it, and fitting one would
  // turn a small bump into a cliff.
  across = if is_line { 0.0 } else { mean(turned, s => s.y * s.height) / spread_across }
  Plane { center, slope_x: along * cos - across * sin, slope_y: along * sin + across * cos }
}

fn mean(samples: [Sample], value: fn(Sample) -> F64) -> F64 {
  var total = 0.0
  for sample in samples { total += value(sample) }
  total / F64(samples.size)
}

// The means of x², y² and xy, measured from the points' middle. They're in whole numbers, with
// `unit` for a square metre, since points on a grid are often exactly at a limit of `is_line`.
data Spread { unit: i128, xx: i128, yy: i128, xy: i128 }

fn Spread.new(points: [Point]) -> Spread {
  count = i128(points.size)
  (x, y) = (i128(points.sum(p => p.x)), i128(points.sum(p => p.y)))
  Spread {
    unit: count * count,
    xx: count * points.sum(p => p.x * p.x) - x * x,
    yy: count * points.sum(p => p.y * p.y) - y * y,
    xy: count * points.sum(p => p.x * p.y) - x * y,
  }
}

// Whether `across < unit` and `25 * across < along`, where those are the mean squares of the
// distances from the best line and along it. It takes a square root to find either, but not to find
// their sum and their product.
fn Spread.is_line(self) -> Bool {
  sum = @xx + @yy
  product = times(@xx, @yy).sub(times(@xy, @xy))

  // These ask if (unit - across)(unit - along) and (25 across - along)(25 along - across) are
  // negative. The first misses points that are within a metre both ways, but their sum is small.
  is_near = sum < 2 * @unit or product.compare(times(sum - @unit, @unit)) < 0
  is_narrow = product.mul_int(26 * 26).compare(times(25 * sum, sum)) < 0
  is_near and is_narrow
}

fn times(a: i128, b: i128) -> Integer { Integer.from_i128(a).mul(Integer.from_i128(b)) }
