// Amounts as people read and write them.
import printf
import settings

pub data Speed { bytes_per_second: Int } where bytes_per_second > 0

pub Speed is FromText {
  misfit = "takes bytes per second, such as 500MB"

  fn read(text: Str) -> Speed? {
    amount = text.trim_suffix("/s")
    if amount.ends_with("b") { return none }  // 10Gb/s means bits, and would be read as bytes.
    bytes_per_second = try settings.SizeBase.decimal.parse_size(amount)
    if bytes_per_second > 0 { Speed { bytes_per_second } } else { none }
  }
}

pub Speed is Shown {
  fn text(self) -> Text { "{@bytes_per_second}/s" }
}

expect Speed.read("1.5GB/s") == Speed { bytes_per_second: 1_500_000_000 }

pub fn size(bytes: Int) -> Text { printf.format_size(bytes, :binary) }
pub fn percent(share: F64) -> Text { "{(share * 100.0).to_fixed(1)}%" }

pub fn length(time: Duration) -> Text {
  if time < 995ms { return "{in_units(time, 1ms)} ms" }
  if time < 59.95s { return "{in_units(time, 1s)} s" }
  if time < 59.95m { return "{in_units(time, 1m)} min" }
  if time < 48h { "{in_units(time, 1h)} h" } else { "{in_units(time, 24h)} days" }
}

fn in_units(time: Duration, unit: Duration) -> Text {
  (time.float_seconds() / unit.float_seconds()).to_fixed(1).trim_suffix(".0")
}

test length {
  999.7ms => "1 s"
  250ms   => "250 ms"
  10s     => "10 s"
  90s     => "1.5 min"
  24h     => "24 h"
  168h    => "7 days"
}
