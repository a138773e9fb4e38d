fn surveyed(heights: [(Int, Int, Height)]) -> Ground {
  Ground(Map.of(heights, ((x, y, height)) => (Point { x, y }, height)))
}

fn Ground.at(self, x: Int, y: Int) -> Int { @height_mm(Point { x, y }.place()) }

test "with no heights or one, the ground is level" {
  expect surveyed([]).at(7, 9) == 0
  expect surveyed([(0, 0, 1650.25)]).at(7, 9) == 1_650_250
}

test "two heights give a slope along their line, and none across it" {
  ground = surveyed([(0, 0, 2.0), (10, 10, 1.0)])
  expect ground.at(5, 5) == 1500 and ground.at(10, 0) == 1500 and ground.at(20, 20) == 0
}

test "three heights give their plane, even beyond them" (x: i8, y: i8) {
  ground = surveyed([(0, 0, 5.0), (20, 0, 4.0), (3, 10, 5.05)])
  expect ground.at(x, y) == 5000 - 50 * Int(x) + 20 * Int(y)
}

test "a bump that's just off a line of heights doesn't tilt the field" {
  ground = surveyed([(0, 0, 0.0), (20, 0, 0.0), (10, 1, 0.3)])
  expect 0 <= ground.at(10, 30) <= 300
}

test "the ground passes through every height entered" (heights: List<(Point, Height)>, far: Point) {
  survey = Map.of_pairs(heights)
  ground = Ground(survey)
  for point, height in survey { expect ground.height_mm(point.place()) == height.units * 10 }
  _ = ground.height_mm(far.place())
}

test "heights are in a line if they're within a metre of it, and a fifth of their spread along it" {
  // These are 0.94 m from their line, and then 1.41 m.
  expect surveyed([(0, 0, 0), (90, 0, 0), (45, 2, 0)]).is_from_line()
  expect not surveyed([(0, 0, 0), (90, 0, 0), (45, 3, 0)]).is_from_line()

  // These are 0.5 m from their line, and spread 3 m along it, and then 2 m.
  expect surveyed([(0, 0, 0), (6, 0, 0), (0, 1, 0), (6, 1, 0)]).is_from_line()
  expect not surveyed([(0, 0, 0), (4, 0, 0), (0, 1, 0), (4, 1, 0)]).is_from_line()
}

fn is_bed_in_line(width: Int, length: Int) -> Bool {
  (x, y) = each((width, length), (length, width))
  surveyed([(0, 0, 0), (x, 0, 0), (0, y, 0), (x, y, 0)]).is_from_line()
}

test "heights exactly 1 m from their line aren't in it, whichever way it runs" {
  expect not is_bed_in_line(2, each(3..=100))
}

test "nor are heights at exactly a fifth" {
  length = each(5, 6)
  expect is_bed_in_line(1, length) == (length == 6)
}
