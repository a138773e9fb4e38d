// A draining tank worked out slowly on paper, from the rules in README.md and NOTES.md, for other
// tests to compare with. It follows every outlet through every minute, in litres and metres.
import ./design { Settings }
import ./estimate { Estimate }

// Amounts within this many litres are equal, but for the rounding of floats.
pub const hair = 1e-10

// An outlet's litres per hour at each level.
pub data Dripper { full: F64, low: F64 }

pub fn Dripper.new(full_ml: Int, low_ml: Int) -> Dripper {
  Dripper { full: F64(full_ml) / 1000.0, low: F64(low_ml) / 1000.0 }
}

// `gone` is the litres that it would take to fill it.
pub data Barrel { settings: Settings, gone: F64 = 0.0 }

fn Barrel.litres_per_metre(self) -> F64 {
  F64(@settings.tank_litres * 100) / F64(@settings.water_depth.units)
}

fn Barrel.gone_at_low(self) -> F64 { @litres_per_metre() * F64(@settings.fall.units) / 100.0 }

pub fn Barrel.depth(self) -> F64 { (F64(@settings.tank_litres) - @gone) / @litres_per_metre() }

pub fn Barrel.is_below_low(self) -> Bool { @gone > @gone_at_low() + hair }

pub fn Barrel.is_short(self, litres: F64) -> Bool {
  litres < F64(@settings.daily_litres.units) / 100.0 - hair
}

// Returns the litres that an outlet gives in a minute that starts now.
pub fn Barrel.gives(self, outlet: Dripper) -> F64 {
  (outlet.full + (outlet.low - outlet.full) * @gone / @gone_at_low()) / 60.0
}

pub fn Barrel.a_minute_later(self, open: [Dripper]) -> Barrel {
  Barrel { ..self, gone: @gone + open.sum(outlet => @gives(outlet)) }
}

// Returns how many of the next minutes, up to `most`, leave the water at low or above.
fn Barrel.minutes_left(self, open: [Dripper], most: Int) -> Int {
  var later = self
  for minute in 0..most {
    later = later.a_minute_later(open)
    if later.is_below_low() { return minute }
  }

  most
}

pub fn Barrel.lasts_from_full(self, open: [Dripper], minutes: Int) -> Bool {
  Barrel { settings: @settings }.minutes_left(open, minutes) == minutes
}

pub fn whole_litres(litres: F64) -> Int {
  (litres - hair).ceil().to_int() else panic("litres are bounded")
}

// A turn. Each refill has the minutes that have run before it, and its litres.
pub data Diary { minutes: Int = 0, litres: Int = 0, refills: List<(Int, Int)> = [] }

// Runs the open outlets until those that it's timed for have had enough, and on to the timer's next
// mark. Returns none if a full tank can't last a minute.
pub fn Barrel.water(edit self, open: [Dripper], timed_for: [Dripper]) -> Diary? {
  if not @lasts_from_full(open, 1) { return none }
  gone_before = @gone
  tried = @water_with_pauses(open, timed_for)
  if tried.refills.is_empty() or gone_before == 0.0 { return tried }
  @gone = 0.0
  var diary = @water_with_pauses(open, timed_for)
  diary.refills.insert(0, (0, whole_litres(gone_before)))
  diary
}

fn Barrel.water_with_pauses(edit self, open: [Dripper], timed_for: [Dripper]) -> Diary {
  var diary = Diary {}, got = List.filled(timed_for.size, 0.0), used = -@gone
  step = @settings.timer_step

  // She pauses at one of the timer's marks if she can, and otherwise at a minute on a clock.
  mark = if @lasts_from_full(open, step) { step } else { 1 }
  while got.any(litres => @is_short(litres)) or diary.minutes % step != 0 {
    if diary.minutes % mark == 0 and @minutes_left(open, mark) < mark {
      diary.refills.push((diary.minutes, whole_litres(@gone)))
      used += @gone
      @gone = 0.0
    }

    for i, outlet in timed_for { got[i] += @gives(outlet) }
    self = @a_minute_later(open)
    diary.minutes += 1
  }

  Diary { ..diary, litres: whole_litres(used + @gone) }
}

// Waters a group, whose flows are given with the tank held full and held low. Returns none if the
// turn has no water.
pub fn Barrel.take_turn(edit self, full: Estimate, low: Estimate) -> Diary? {
  if low.strongest == 0 { return none }
  open = drippers(full, low).filter(outlet => outlet.full + outlet.low > 0.0)
  if full.passes and low.passes { return @water(open, open) }
  share = @settings.share
  at_share = Dripper((full.strongest * share).ceil_div(100), (low.strongest * share).ceil_div(100))
  @water(open, [at_share])
}

// Returns one for every outlet, whether it's open or not.
pub fn drippers(full: Estimate, low: Estimate) -> List<Dripper> {
  List.filled_by(full.flows.size, i => Dripper(full.flows[i] else 0, low.flows[i] else 0))
}
