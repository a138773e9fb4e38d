import ./design { Litres }
import ./ground { Metres }
import ./paper_tank { Barrel, Diary, Dripper }
import ./samples { Near }

// A tank that may be emptied.
fn holding(tank_litres: Int) -> Tank {
  at_dawn(Settings { water_depth: 1, fall: 1, tank_litres }) else panic("it has a fall")
}

fn Run.diary(self) -> Diary {
  var refills = List<(Int, Int)>()
  if @starts_with_refill() {
    refills.push((0, @before.millilitres_to_fill().ceil_div(1000)))
  }

  for pause in 1..=@pauses {
    refills.push((pause * @cycle.minutes, @cycle.end.millilitres_to_fill().ceil_div(1000)))
  }

  Diary { minutes: @minutes(), litres: @millilitres().ceil_div(1000), refills }
}

const litre_a_minute = Rate { full: 60_000, low: 60_000 }

fn Tank.pour(self, litres: Dose, outlet: Rate = litre_a_minute, step: TimerStep = 1) -> Run {
  @run(outlet, [outlet], litres, step) else panic("it lasts a minute")
}

test "each minute runs at the flow for the depth at its start" {
  // From 10 L, the minutes take 3, 2.4 and 1.92 L.
  run = holding(10).pour(each(5.41, 7.32), Rate { full: 180_000, low: 60_000 })
  expect run.minutes() == 3 and run.millilitres() == 7320
}

test "the water may reach low exactly, with no refill after the last minute" {
  expect holding(10).pour(10).diary() == Diary { minutes: 10, litres: 10 }
  expect holding(10).pour(20).diary() == Diary { minutes: 20, litres: 20, refills: [(10, 10)] }
  expect holding(10).pour(20.01).diary().refills == [(10, 10), (20, 10)]
}

test "a refill comes first only if the turn wouldn't fit, and the tank isn't full" {
  used = holding(10).pour(4).last.end
  expect used.pour(6).refills() == 0
  expect used.pour(7).diary().refills == [(0, 4)]
  expect used.pour(11).diary().refills == [(0, 4), (10, 10)] and used.pour(11).refills() == 2
}

test "a full tank has to last a minute" {
  expect holding(1).pour(3).pauses == 2
  faster = Rate { full: 60_001, low: 1 }
  expect holding(1).run(faster, [faster], 3, 1) is none
}

test "the largest tank and the smallest can be counted" {
  flood = Rate { full: 60_000_000_000, low: 1_000_000_000_000 }
  expect holding(1_000_000).pour(1000, flood).millilitres() == 1_000_000_000
  thimble = at_dawn(Settings { water_depth: 100, fall: 0.01, tank_litres: 1 }) else panic("no fall")
  run = thimble.pour(1000, Rate { full: 1, low: 1 })
  expect run.minutes() == 60_000_000 and run.cycle.minutes == 6 and run.pauses == 9_999_999
  expect thimble.pour(1000, Rate { full: 1, low: 1 }, 59).minutes() == 60_000_050
}

test "turns take the time and the refills that they do on paper" (
  turns: [[(u8, u8); 3]; 4],
  size: Near,
  fall: Near,
  daily: u8,
  any_step: TimerStep,
) {
  settings = Settings {
    water_depth: 1.2,
    fall: Metres.units(120 - fall * 23),
    tank_litres: 1 + size * size,
    daily_litres: Litres.units(1 + Int(daily)),
    timer_step: each(1, 5, any_step),
  }

  var tank = at_dawn(settings) else panic("it has a fall")
  var barrel = Barrel { settings }
  for flows in turns {
    // An outlet may give more when low, and the weakest may differ between the levels.
    outlets =
      flows.map(((full, low)) => Rate { full: 307 + Int(full) * 31, low: 211 + Int(low) * 29 })
    outflow = Rate { full: outlets.sum(rate => rate.full), low: outlets.sum(rate => rate.low) }
    drippers = outlets.map(rate => Dripper(rate.full, rate.low))
    run = tank.run(outflow, outlets, settings.daily_litres, settings.timer_step)
    expect run.map(done => done.diary()) == barrel.water(drippers, drippers)
    tank = run?.last.end else tank
    expect (F64(tank.depth_mm(settings)) + 0.5 - barrel.depth() * 1000.0).abs() < 0.501
  }
}

test "the interval goes down to a step, even if the one above is nearer" {
  expect holding(each(10, 12, 13, 14)).pour(21, step: 5).diary()
    == Diary { minutes: 25, litres: 25, refills: [(10, 10), (20, 10)] }
}

test "a turn that only fits until it goes up to a step gets a refill, but none at its end" {
  expect holding(14).pour(11, step: 5).diary().refills == [(10, 10)]
  expect holding(14).pour(16, step: 5).diary().refills == [(10, 10)]
  used = holding(14).pour(5, step: 5).last.end
  expect used.pour(5, step: 5).refills() == 0 and used.pour(6, step: 5).diary().refills == [(0, 5)]
}

test "a tank that can't last a step pauses by the minute, even for a turn that needs less" {
  expect holding(5).pour(11, step: 5).pauses == 2 and not holding(5).pour(11, step: 5).needs_clock
  short = holding(4).pour(1, step: 5)
  expect short.needs_clock and short.diary() == Diary { minutes: 5, litres: 5, refills: [(4, 4)] }
  expect holding(4).pour(11, step: 5).diary()
    == Diary { minutes: 15, litres: 15, refills: [(4, 4), (8, 4), (12, 4)] }
}

test "a turn that's timed by a clock starts full, and has no pause at its end" {
  expect holding(5).pour(2).last.end.pour(1, step: 15).diary()
    == Diary { minutes: 15, litres: 15, refills: [(0, 2), (5, 5), (10, 5)] }
  expect holding(1).pour(1, step: 60).pauses == 59
}
