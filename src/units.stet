// How quantities are written.

type Hundredths = Decimal(2)

pub fn metres(mm: Int) -> Text { "{hundredths(mm)} m" }

// Rounds up to a whole litre, since it's water that has to be there.
pub fn litres(ml: Int) -> Text { "{ml.ceil_div(1000).with_commas()} L" }

pub fn flow(ml_per_hour: Int) -> Text { "{hundredths(ml_per_hour)} L/h" }

pub fn flow_range(weakest: Int, strongest: Int) -> Text {
  "{hundredths(weakest)}-{flow(strongest)}"
}

fn hundredths(thousandths: Int) -> Text { Hundredths.units((thousandths + 5).floor_div(10)).text() }

expect metres(1235) == "1.24 m" and metres(-4) == "0.00 m" and metres(-1500) == "-1.50 m"
expect litres(1_000_001) == "1,001 L" and flow_range(0, 846) == "0.00-0.85 L/h"
