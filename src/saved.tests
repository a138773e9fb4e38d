import ./samples { Doodle, one_row }

const small = `{"corners":[],"heights":[{"at":{"x":0,"y":0},"height":0.00},{"at":{"x":5,"y":0},"height":-0.25}],`
  + `"tank":{"x":0,"y":0},`
  + `"settings":{"stand":1.50,"water_depth":0.50,"tank_litres":1000,"share":80,"daily_litres":0.50,"fall":0.00,"timer_step":1},`
  + `"runs":[{"tube":"16mm drip/30","from":{"x":0,"y":0},"toward":"east","metres":5}],"valves":[]}`

fn reason(contents: Str) -> Text {
  _ = decode(contents, Catalog.sample()) catch e { return e.reason }
  ""
}

test "a straight tube is saved as one run" {
  expect encode(one_row(5, -0.25), Catalog.sample()) == "{small}\n"
}

test "a design reads back as it was" (doodle: Doodle, corners: List<Point>, settings: Settings) {
  design = Design { ..doodle.design(), plot: Plot { corners }, settings }
  expect decode(encode(design, Catalog.sample()), Catalog.sample()) == design
}

test "a file that isn't a design is refused" {
  expect reason(
    each("", "\{}", "shopping list", small[..100], small.replace(`"valves"`, `"pump":1,"valves"`))
  ) != ""
}

test "an edited file is held to the editor's rules" {
  expect reason(small.replace(`"share":80`, `"share":0`)).contains("share")
  expect reason(small.replace("16mm drip/30", "hose")) == "it uses hose, which isn't in the tables"
  expect reason(small.replace(`"metres":5`, `"metres":9000000000000`))
    == "a tube runs off the sheet"
  expect reason(small.replace(`"valves":[]`, `"valves":[{"x":0,"y":0}]`)).contains("under the tank")
  expect reason(small.replace(`"valves":[]`, `"valves":[{"x":0,"y":1}]`)).contains("on a pipe")
}

test "a file with a loop is refused" {
  sides = [(0, 0, "south"), (0, 1, "east"), (1, 1, "north")].map(((x, y, toward)) => {
    `{"tube":"25mm pipe","from":{"x":` + "{x},\"y\":{y}},\"toward\":\"{toward}\",\"metres\":1},"
  })

  expect reason(small.replace(`"runs":[`, `"runs":[` + sides.join(""))).contains("loop")
}

test "a file from before there was a fall has none" {
  expect decode(small.replace(`,"fall":0.00,"timer_step":1`, ""), Catalog.sample())
    == one_row(5, -0.25)
}

test "a file's fall is from zero to the depth" {
  expect reason(small.replace(`"fall":0.00`, `"fall":0.50`)) == ""
  expect reason(small.replace(`"fall":0.00`, `"fall":` + each("0.51", "-0.01"))).contains("fall")
}

test "a file from before there was a timer has a step of 1" {
  expect decode(small.replace(`,"timer_step":1`, ""), Catalog.sample()).settings.timer_step == 1
}

test "a file's step is a whole number from 1 to 60" {
  expect reason(small.replace(`"timer_step":1`, `"timer_step":60`)) == ""
  step = each("0", "61", "2.5", "-5", "null", `"5"`)
  expect reason(small.replace(`"timer_step":1`, `"timer_step":` + step)).contains("timer_step")
}
