// Amounts as people read and write them.
import printf
import settings

pub data Speed { bytes_per_second: Int } where bytes_per_second > 0

pub Speed is FromText {
  misfit = "takes bytes per second, such as 500MB"

  fn read(text: Str) -> Speed? {
    amount = text.trim_suffix("/s")
    if amount.ends_with("b") { return none }  // 10Gb/s means bits, and would be read as bytes.
    bytes_per_second = try settings.SizeBase.decimal.parse_size(amount)
    if bytes_per_second > 0 { Speed { bytes_per_second } } else { none }
  }
}

pub Speed is Shown {
  fn text(self) -> Text { "{@bytes_per_second}/s" }
}

expect Speed.read("1.5GB/s") == Speed { bytes_per_second: 1_500_000_000 }

pub fn size(bytes: Int) -> Text { printf.format_size(bytes, :binary) }
pub fn percent(share: F64) -> Text { "{(share * 100.0).to_fixed(1)}%" }

pub fn length(time: Duration) -> Text {
  (unit, name) = if time < 1s {
    (1ms, "ms")
  } else if time < 1m {
    (1s, "s")
  } else if time < 1h {
    (1m, "min")
  } else if time < 48h {
    (1h, "h")
  } else {
    (24h, "days")
  }

  "{(time.float_seconds() / unit.float_seconds()).to_fixed(1).trim_suffix(".0")} {name}"
}

test length {
  250ms => "250 ms"
  10s   => "10 s"
  90s   => "1.5 min"
  24h   => "24 h"
  168h  => "7 days"
}
