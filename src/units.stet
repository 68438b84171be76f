// Amounts as people read them.
import printf

pub fn size(bytes: Int) -> Text { printf.format_size(bytes, :binary) }
pub fn percent(share: F64) -> Text { "{(share * 100.0).to_fixed(1)}%" }

pub fn length(time: Duration) -> Text {
  (unit, name) = if time < 1s {
    (1ms, "ms")
  } else if time < 1m {
    (1s, "s")
  } else if time < 1h {
    (1m, "min")
  } else if time < 48h {
    (1h, "h")
  } else {
    (24h, "days")
  }

  "{(time.float_seconds() / unit.float_seconds()).to_fixed(1).trim_suffix(".0")} {name}"
}

test length {
  250ms => "250 ms"
  10s   => "10 s"
  90s   => "1.5 min"
  24h   => "24 h"
  168h  => "7 days"
}
