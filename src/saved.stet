// A design as a JSON file. Tubes are saved by name, so the tables can be reordered or added to.
import json { Json }
import ./catalog { Catalog, TubeId }
import ./design { Design, Settings }
import ./grid { Direction, Link, Point }
import ./ground { Height }
import ./pipework { Pipework }
import ./plot { Plot }

data Spot { at: Point, height: Height }

// A straight length of one tube.
data Run { tube: Text, from: Point, toward: Direction, metres: Int }
  where metres >= 1, "a run can't be empty"

data Saved {
  corners: List<Point>,
  heights: List<Spot>,
  tank: Point?,
  settings: Settings,
  runs: List<Run>,
  valves: List<Point>,
}

Saved is Json { is_saved = true }

pub data Unreadable { reason: Text }

pub fn encode(design: Design, catalog: Catalog) -> Text {
  saved = Saved {
    corners: design.plot.corners,
    heights: design.survey.map((at, height) => Spot { at, height }),
    tank: design.tank,
    settings: design.settings,
    runs: runs(design.pipework, catalog),
    valves: design.pipework.valves(),
  }

  "{json.encode(saved)}\n"
}

// The file is drawn again by the editor's own steps, so it's held to the same rules.
pub fn decode(contents: [u8], catalog: Catalog) -> Design {
  saved = json.decode_saved<Saved>(contents) catch e { fail Unreadable { reason: "{e}" } }
  var design = Design {
    plot: Plot { corners: saved.corners },
    survey: Map.of(saved.heights, spot => (spot.at, spot.height)),
    tank: saved.tank,
    settings: saved.settings,
  }

  var lengths = List<(Link, TubeId)>()
  for run in saved.runs { lengths.append(unroll(run, catalog)) }
  {
    design.pipework.lay(lengths)
    for valve in saved.valves { design.add_valve(valve) }
  } catch refusal {
    fail Unreadable { reason: refusal.message }
  }

  design
}

fn runs(work: Pipework, catalog: Catalog) -> List<Run> {
  var found = List<Run>()
  for from, node in work.nodes {
    for toward in [Direction.east, Direction.south] {
      tube = node.arm(toward) else continue
      if node.arm(toward.opposite()) == tube { continue }
      var end = from, metres = 0
      while work.nodes[end].arm(toward) == tube {
        end = Link { from: end, direction: toward }.to()
        metres += 1
      }

      found.push(Run { tube: catalog.tubes[tube].name, from, toward, metres })
    }
  }

  found.sorted_by(run => (run.from.y, run.from.x))
}

fn unroll(run: Run, catalog: Catalog) -> List<(Link, TubeId)> {
  tube = catalog.find(run.tube)
    else fail Unreadable { reason: "it uses {run.tube}, which isn't in the tables" }
  var lengths = List<(Link, TubeId)>(), from = run.from
  for _ in 0..run.metres {
    to = from.step(run.toward) else fail Unreadable { reason: "a tube runs off the sheet" }
    lengths.push((Link { from, direction: run.toward }, tube))
    from = to
  }

  lengths
}
