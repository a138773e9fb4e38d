fn surveyed(heights: [(Int, Int, Height)]) -> Ground {
  Ground(Map.of(heights, ((x, y, height)) => (Point { x, y }, height)))
}

fn Ground.at(self, x: Int, y: Int) -> Int { @height_mm(Point { x, y }.place()) }

test "with no heights or one, the ground is level" {
  expect surveyed([]).at(7, 9) == 0
  expect surveyed([(0, 0, 1650.25)]).at(7, 9) == 1_650_250
}

test "two heights give a slope along their line, and none across it" {
  ground = surveyed([(0, 0, 2.0), (10, 10, 1.0)])
  expect ground.at(5, 5) == 1500 and ground.at(10, 0) == 1500 and ground.at(20, 20) == 0
}

test "three heights give their plane, even beyond them" (x: i8, y: i8) {
  ground = surveyed([(0, 0, 5.0), (20, 0, 4.0), (3, 10, 5.05)])
  expect ground.at(x, y) == 5000 - 50 * Int(x) + 20 * Int(y)
}

test "a bump that's just off a line of heights doesn't tilt the field" {
  ground = surveyed([(0, 0, 0.0), (20, 0, 0.0), (10, 1, 0.3)])
  expect 0 <= ground.at(10, 30) <= 300
}

test "the ground passes through every height entered" (heights: List<(Point, Height)>, far: Point) {
  survey = Map.of_pairs(heights)
  ground = Ground(survey)
  for point, height in survey { expect ground.height_mm(point.place()) == height.units * 10 }
  _ = ground.height_mm(far.place())
}

test "heights are in a line if they're within a metre of it, and a fifth of their spread along it" {
  // These are 0.94 m from their line, and then 1.41 m.
  expect surveyed([(0, 0, 0), (90, 0, 0), (45, 2, 0)]).is_from_line()
  expect not surveyed([(0, 0, 0), (90, 0, 0), (45, 3, 0)]).is_from_line()

  // These are 0.5 m from their line, and spread 3 m along it, and then 2 m.
  expect surveyed([(0, 0, 0), (6, 0, 0), (0, 1, 0), (6, 1, 0)]).is_from_line()
  expect not surveyed([(0, 0, 0), (4, 0, 0), (0, 1, 0), (4, 1, 0)]).is_from_line()
}

fn is_bed_in_line(width: Int, length: Int) -> Bool {
  (x, y) = each((width, length), (length, width))
  surveyed([(0, 0, 0), (x, 0, 0), (0, y, 0), (x, y, 0)]).is_from_line()
}

test "heights exactly 1 m from their line aren't in it, whichever way it runs" {
  expect not is_bed_in_line(2, each(3..=100))
}

test "heights that are off their line by exactly a fifth of their spread aren't in it" {
  length = each(5, 6)
  expect is_bed_in_line(1, length) == (length == 6)
}

// Measures the points' distances from their best line, and along it. The points are few and small,
// so anything within a hair of a limit is exactly at it.
fn is_line_on_paper(points: [(Int, Int)]) -> Bool {
  if points.size < 2 { return false }
  (hair, count) = (1e-9, F64(points.size))
  (east, south) = (F64(points.sum(p => p.0)) / count, F64(points.sum(p => p.1)) / count)
  offsets = points.map(((x, y)) => (F64(x) - east, F64(y) - south))
  angle = offsets.sum(((x, y)) => 2.0 * x * y).atan2(offsets.sum(((x, y)) => x * x - y * y)) / 2.0
  along = (offsets.sum(((x, y)) => (x * angle.cos() + y * angle.sin()).powi(2)) / count).sqrt()
  across = (offsets.sum(((x, y)) => (y * angle.cos() - x * angle.sin()).powi(2)) / count).sqrt()
  across < 1.0 - hair and across < along / 5.0 - hair
}

test "any heights on a strip are in a line just as they are on paper, turned, mirrored or moved" {
  (gap, skew) = (each(1, 2, 5, 9, 17), each(0, 1, 3))
  for chosen in 0..512 {
    spots = List.filled_by(9, i => i).filter(i => ((chosen >> i) & 1) == 1)
    points = spots.map(i => (i / 3 * gap, i % 3 + i / 3 * skew))
    is_line = is_line_on_paper(points)
    for (east, south) in [(1, 1), (1, -1), (-1, 1), (-1, -1)] {
      expect surveyed(points.map(((x, y)) => (x * east, y * south, 0))).is_from_line() == is_line
      expect surveyed(points.map(((x, y)) => (9000 + y * east, x * south, 0))).is_from_line()
        == is_line
    }
  }
}
