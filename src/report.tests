// The watering times are tested in report_times.tests and report_refills.tests.
import ./grid { Direction }
import ./paper
import ./printout { number, printed, section }
import ./samples { Doodle, at, drip, lay, one_row, pipe, terraces, wide_pipe }

// The whole page

test "the whole report for three terraces" {
  // The heads are 3, 4 and 5 m, for which the outlet table gives 1.04, 1.19 and 1.34 L/h.
  expect printed(terraces(3, 10, 1)) == """
    WARNINGS
    - These figures come from the sample tables, and not a supplier's.
    - The heights are nearly in a line, so the ground is taken to be level across it. Enter one to the side.

    KIT LIST
       1  Tank of 1,000 L, on a 1.50 m stand
     9 m  25mm pipe
    30 m  16mm drip/30
       1  Tank outlet with tap: 25mm pipe
       3  Valve: 25mm pipe x 16mm drip/30
       2  Tee: 25mm pipe x 25mm pipe, branch 25mm pipe
       1  Elbow: 25mm pipe x 25mm pipe
       3  End cap: 16mm drip/30

    WATERING TIMES
    Turn    Time  Water  Each outlet    Evenness       Open
       1  29 min   36 L  1.04-1.19 L/h  PASSES at 87%  A + B
       2  23 min   17 L  1.34-1.34 L/h  PASSES at 99%  C
     Day  52 min   53 L
    Run the turns one after another, with every other valve closed.
    They're timed for 0.50 L per outlet per day, with 0.50 m of water in the tank.
    A turn passes if its weakest outlet gives 80% of its strongest.

    VALVES
    tap  (0, 0)
      A  (1, 2)
      B  (1, 4)
      C  (1, 6)
    Places are in metres east and south, as on the screen. The tap is on the tank.

    ROWS
    Row  Length  Outlets  From    To       Tube          Water
      1    10 m       33  (1, 2)  (11, 2)  16mm drip/30  enough
      2    10 m       33  (1, 4)  (11, 4)  16mm drip/30  enough
      3    10 m       33  (1, 6)  (11, 6)  16mm drip/30  enough

    """
}

test "a row that's too short for an outlet isn't said to get enough" {
  tables = paper.Tables { friction: "pipe,1,1\ndrip,100,1", outlets: "drip,500,5,2" }
  expect section(printed(one_row(2, 0, 1), tables.catalog()), "ROWS")[1].last() == "no outlets"
}

// The kit list

test "the printed kit list has every fitting that was counted" (doodle: Doodle) {
  design = doodle.design()
  var listed = 0
  for line in printed(design).lines() {
    (count, some(item)) = line.trim().cut_text("  ") else continue
    if kit.Kind.all.any(kind => item.starts_with("{kind.title}: ")) {
      listed += count.to_int() else panic("no count")
    }
  }

  expect listed == kit.fittings(design.pipework, design.tank).values().sum()
}

// Reads the kit list as a packer would, and compares what's packed with the drawing.
fn expect_kit_fits(design: Design) {
  var packed = List<(Text, List<Text>)>(), metres = Map<Text, Int>()
  for cells in section(printed(design), "KIT LIST") {
    if cells[0].strip_suffix(" m") is some(length) {
      metres.get_or_insert(cells[1], 0) += number(length)
    }

    (title, some(openings)) = cells[1].cut_text(": ") else continue
    names = openings.replace(", branch ", " x ").split_text(" x ").map(name => copy name).sorted()
    for _ in 0..number(cells[0]) { packed.push((title, names)) }
  }

  expect packed.sorted() == paper.joints(design).sorted()
  for id, tube in Catalog.sample().tubes {
    ends =
      design.pipework.nodes.values().sum(node => Direction.all.count(way => node.arm(way) == id))
    expect (metres.get(tube.name) else 0) * 2 == ends
  }
}

test "the printed kit has the fitting for each joint on paper, and no other" (doodle: Doodle) {
  expect_kit_fits(doodle.design())
}

test "every shape of joint is printed with all its openings" {
  var design = Design {}
  for direction in Direction.all {
    if each(none, pipe, drip) is some(tube) {
      lay(edit design.pipework, at(0, 0), direction, 1, tube)
    }
  }

  expect_kit_fits(design)
  expect_kit_fits(Design { ..design, tank: at(0, 0) })
  design.add_valve(at(0, 0)) catch _ { return }
  expect_kit_fits(design)
}

test "a tee or a cross is printed with its straight run first" {
  var design = Design {}
  lay(edit design.pipework, at(0, 0), :west, 1, drip)
  lay(edit design.pipework, at(0, 0), :east, 1, wide_pipe)
  lay(edit design.pipework, at(0, 0), :south, 1, pipe)
  expect printed(design).contains("1  Tee: 32mm pipe x 16mm drip/30, branch 25mm pipe\n")
  lay(edit design.pipework, at(0, 0), :north, 1, drip)
  expect printed(design)
    .contains("1  Cross: 25mm pipe x 16mm drip/30, branch 32mm pipe x 16mm drip/30\n")
}
