// An L, with the north-east quarter of a 10 m square missing.
fn l_shape() -> Plot {
  corners = [(0, 0), (5, 0), (5, 5), (10, 5), (10, 10), (0, 10)]
  Plot { corners: corners.map(((x, y)) => Point { x, y }) }
}

test "the area is the same whichever way the plot is walked" {
  expect l_shape().area() == 75
  expect Plot { corners: l_shape().corners.reversed() }.area() == 75
  expect Plot {}.area() == 0
}

test "the inside includes the boundary, and leaves out the notch" (east: u8, south: u8) {
  (x, y) = (Int(east) * 5 - 100, Int(south) * 5 - 100)
  is_in_square = 0 <= x <= 1000 and 0 <= y <= 1000
  expect l_shape().contains(Place { x, y }) == (is_in_square and not (x > 500 and y < 500))
}

test "a slanting side divides inside from outside" {
  triangle = Plot { corners: [Point { x: 0, y: 0 }, Point { x: 10, y: 0 }, Point { x: 0, y: 10 }] }
  expect triangle.contains(Place { x: 500, y: 500 })
  expect not triangle.contains(Place { x: 501, y: 500 })
}
