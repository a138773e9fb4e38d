// Estimates the height of the ground anywhere from a few surveyed heights.
//
// A plane is fitted to the survey, so that an even slope carries on past the last height entered.
// What the plane misses at each surveyed point is then spread around that point, so that the ground
// passes through every height exactly.
import ./grid { Place, Point }

pub type Metres = Decimal(2)

// Heights may be from any datum, including sea level.
pub type Height = Metres where -9999 <= it <= 9999

pub type Survey = Map<Point, Height>

// All in metres.
data Sample { x: F64, y: F64, height: F64 }
data Plane { center: Sample, slope_x: F64, slope_y: F64, is_line: Bool = false }

pub type Ground { plane: Plane, residuals: List<Sample> }

// With no heights, the ground is level at 0.
pub fn Ground.new(survey: Survey) -> Ground {
  samples = survey.map((point, height) => Sample {
    x: F64(point.x),
    y: F64(point.y),
    height: F64(height.units) / 100.0,
  })

  plane = fit_plane(samples)
  residuals = samples.map(sample => Sample {
    ..sample,
    height: sample.height - plane.height(sample.x, sample.y),
  })

  Ground { plane, residuals }
}

pub fn Ground.height_mm(self, place: Place) -> Int {
  (x, y) = (F64(place.x) / 100.0, F64(place.y) / 100.0)
  height = @plane.height(x, y) + @residual(x, y)
  (height * 1000.0).round().to_int() else panic("heights and distances are bounded")
}

// Whether there are two or more heights, but they give no slope across their line.
pub fn Ground.is_from_line(self) -> Bool { @plane.is_line }

// Turning or mirroring a plot never changes whether its heights are in a line. A quarter turn and
// one mirror, repeated, give every way that it can face.
pub proof fn facing_is_ignored(survey: Survey, faced: Survey) {
  require faced.keys() == survey.keys().map(point => Point { x: -point.y, y: point.x })
    or faced.keys() == survey.keys().map(point => Point { x: -point.x, y: point.y })
  claim Ground(faced).is_from_line() == Ground(survey).is_from_line()
}

// Weights each surveyed point by the inverse square of its distance.
fn Ground.residual(self, x: F64, y: F64) -> F64 {
  if @residuals.is_empty() { return 0.0 }
  var total = 0.0, weights = 0.0
  for sample in @residuals {
    distance_squared = (sample.x - x).powi(2) + (sample.y - y).powi(2)
    if distance_squared == 0.0 { return sample.height }
    total += sample.height / distance_squared
    weights += 1.0 / distance_squared
  }

  total / weights
}

fn Plane.height(self, x: F64, y: F64) -> F64 {
  @center.height + @slope_x * (x - @center.x) + @slope_y * (y - @center.y)
}

// A least-squares fit, made along the survey's long axis and then across it.
fn fit_plane(samples: [Sample]) -> Plane {
  if samples.size < 2 {
    center = samples.first() else Sample { x: 0.0, y: 0.0, height: 0.0 }
    return Plane { center, slope_x: 0.0, slope_y: 0.0 }
  }

  center = Sample {
    x: mean(samples, s => s.x),
    y: mean(samples, s => s.y),
    height: mean(samples, s => s.height),
  }

  offsets = samples.map(s => Sample {
    x: s.x - center.x,
    y: s.y - center.y,
    height: s.height - center.height,
  })

  angle =
    (2.0 * mean(offsets, s => s.x * s.y)).atan2(mean(offsets, s => s.x * s.x - s.y * s.y)) / 2.0
  (cos, sin) = (angle.cos(), angle.sin())
  turned = offsets.map(s => Sample { ..s, x: s.x * cos + s.y * sin, y: s.y * cos - s.x * sin })

  (spread_along, spread_across) = (mean(turned, s => s.x * s.x), mean(turned, s => s.y * s.y))
  along = mean(turned, s => s.x * s.height) / spread_along

  // Heights that lie nearly in a line say nothing about the slope across it, and fitting one would
  // turn a small bump into a cliff.
  is_line = spread_across < 1.0 and spread_across * 25.0 < spread_along
  across = if is_line { 0.0 } else { mean(turned, s => s.y * s.height) / spread_across }
  Plane {
    center,
    slope_x: along * cos - across * sin,
    slope_y: along * sin + across * cos,
    is_line,
  }
}

fn mean(samples: [Sample], value: fn(Sample) -> F64) -> F64 {
  var total = 0.0
  for sample in samples { total += value(sample) }
  total / F64(samples.size)
}
