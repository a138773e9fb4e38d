// How quantities are written.

type Hundredths = Decimal(2)

pub fn metres(mm: Int) -> Text { "{hundredths(mm)} m" }

fn hundredths(thousandths: Int) -> Text { Hundredths.units((thousandths + 5).floor_div(10)).text() }

expect metres(1235) == "1.24 m" and metres(-4) == "0.00 m" and metres(-1500) == "-1.50 m"
