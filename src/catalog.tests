const friction_header = "tube,flow_lph,loss_m_per_100m\n"
const outlet_header = "tube,spacing_cm,head_m,flow_lph\n"
const good_friction = "pipe,100,1\ndrip,50,2\npipe,200,3\n"
const good_outlets = "drip,30,1,2\n"

fn problem(friction: Str, outlets: Str) -> Text {
  _ = Catalog.parse(friction_header + friction, outlet_header + outlets) catch e {
    return "{e.source}: {e.problem}"
  }

  ""
}

test "a tube with outlets is a drip line, and any other is a main pipe" {
  catalog = Catalog.parse(friction_header + good_friction, outlet_header + good_outlets)
  expect catalog.with_role(:main) == [0] and catalog.with_role(:drip) == [1]
  expect catalog.tubes[0].capacity.at(2.0).value == 150.0
  expect catalog.tubes[1].outlets is some(outlets) and outlets.flow.at(0.5).value == 1.0
}

test "the sample tables can be read" { expect Catalog.sample().tubes.size == 7 }

test "rows of zeros, spaces and CR LF are allowed" {
  expect problem("pipe, 0, 0\r\n{good_friction}", "drip,30,0,0\n{good_outlets}") == ""
}

test "a friction table that doesn't rise is refused" {
  row = each("pipe,200,4", "pipe,300,3", "pipe,150,2", "new,100,0", "new,0,1")
  expect problem(good_friction + row, good_outlets).contains("must both rise")
}

test "an outlet's flow may level off, but not fall, and needs some head" {
  expect problem(good_friction, "drip,30,1,2\ndrip,30,2,2") == ""
  expect problem(good_friction, each("drip,30,1,2\ndrip,30,2,1", "drip,30,0,1"))
    .contains("must rise")
}

test "the two tables must agree" {
  expect problem(good_friction, "tape,30,1,2")
    == "outlet: tape at 1 m: the friction table has no such tube"
  expect problem(good_friction, "drip,30,1,2\ndrip,40,2,3").contains("only one spacing")
  expect problem(good_friction, "").contains("no drip line")
  expect problem("drip,50,2", good_outlets).contains("no main pipe")
}

test "a bad cell is named by its line" {
  found = problem("pipe,{each("x", "-1", "NaN", "1e99", "")},1", good_outlets)
  expect found.starts_with("friction: ") and found.contains("line 2") and found.contains("flow_lph")
  expect problem(good_friction, "drip,0,1,2").contains("spacing_cm")
}

test "a drip line with only a row of zeros is refused" {
  expect problem("{good_friction}tape,50,2", "{good_outlets}tape,30,0,0")
    == "outlet: tape at 0 m: a drip line needs a row with some head"
}

test "in tables that are accepted, a tube is a drip line exactly if the outlet table names it" {
  choices = [
    "pipe,30,0,0", "drip,30,0,0", "drip,30,1,0", "drip,30,2,2", "tape,30,0,0", "tape,30,1,2",
  ]
  outlets = choices.filter(_ => each(false, true)).join("\n")
  catalog = Catalog.parse(
    "{friction_header}{good_friction}tape,50,2",
    outlet_header + outlets,
  ) catch _ {
    return
  }

  for id, tube in catalog.tubes {
    expect (catalog.role(id) == :drip) == outlets.contains(tube.name)
  }
}
