// Chooses a checkpoint interval and style. It assumes that failures come at random, that the
// simulation waits while it saves, and that the disk reads as fast as it writes.
import ./curve { Curve, Outlook }
import ./units

pub const week = 168h

// Saving only the changes takes more machinery, so it has to win back this much of each week.
pub const worthwhile_saving = 1h

// A restart reads the last full checkpoint and all the changes saved since, so even an incremental
// plan makes one checkpoint in this many a full one.
pub const full_every = 20

pub data Machine {
  bytes_per_second: Int,
  time_between_failures: Duration,
  fixed_cost: Duration,  // of any checkpoint, besides writing it
} where bytes_per_second > 0 and time_between_failures > 0s and fixed_cost >= 0s

pub type Style = full | incremental

pub data Plan {
  style: Style,
  interval: Duration,
  bytes_per_save: Int,
  disk_bytes: Int,          // the most that a restart needs to read
  lost_per_week: Duration,  // to saving, restarting and repeating work
}

pub fn Plan.is_hopeless(self) -> Bool { @lost_per_week > week / 100 * 99 }

// Near the best interval the loss hardly varies, so round ones will do.
const intervals = [
  1s,
  2s,
  3s,
  5s,
  7s,
  10s,
  15s,
  20s,
  30s,
  45s,
  1m,
  90s,
  2m,
  3m,
  4m,
  5m,
  7m,
  10m,
  15m,
  20m,
  30m,
  45m,
  1h,
  90m,
  2h,
  3h,
  4h,
  6h,
  8h,
  12h,
  18h,
  24h,
  36h,
  48h,
  72h,
  120h,
  168h,
]

pub fn best_full(machine: Machine, state_bytes: Int) -> Plan {
  claim result.style is :full and result.bytes_per_save == state_bytes
  claim intervals.has(result.interval)
    and result == full_plan(machine, state_bytes, result.interval)
  claim every interval in intervals {
    result.lost_per_week <= full_plan(machine, state_bytes, interval).lost_per_week
  }

  best(interval => full_plan(machine, state_bytes, interval))
}

fn full_plan(machine: Machine, state_bytes: Int, interval: Duration) -> Plan {
  bytes = F64(state_bytes)
  lost_per_week = machine.loss(interval, saved_bytes: bytes, restored_bytes: bytes)
  Plan {
    style: :full,
    interval,
    bytes_per_save: state_bytes,
    disk_bytes: state_bytes,
    lost_per_week,
  }
}

pub fn best_incremental(
  machine: Machine,
  change: Curve,
  page_size: Int,
  outlook: Outlook = :keeps_growing,
) -> Plan {
  require page_size >= 0

  claim result.style is :incremental and intervals.has(result.interval)
  claim result == incremental_plan(machine, change, page_size, outlook, result.interval)
  claim every interval in intervals {
    other = incremental_plan(machine, change, page_size, outlook, interval)
    result.lost_per_week <= other.lost_per_week
  }

  // A save is never less than what the table shows as changed in that time or less.
  claim every row in change.rows() {
    is_labeled_so = units.length(row.length) == units.length(result.interval)
    if row.length <= result.interval or is_labeled_so {
      result.bytes_per_save >= row.changed * page_size
    }
  }

  best(interval => incremental_plan(machine, change, page_size, outlook, interval))
}

fn incremental_plan(
  machine: Machine,
  change: Curve,
  page_size: Int,
  outlook: Outlook,
  interval: Duration,
) -> Plan {
  state_bytes = change.peak_pages * page_size
  estimate = (change.pages_over(interval, outlook) * F64(page_size)).ceil().to_int()
    else panic("no more than the state can change")
  bytes_per_save = max(estimate, change.pages_shown_within(interval) * page_size)
  chain_bytes = bytes_per_save * (full_every - 1)
  disk_bytes = state_bytes + chain_bytes
  lost_per_week = machine.loss(
    interval,
    saved_bytes: F64(disk_bytes) / F64(full_every),
    restored_bytes: F64(state_bytes) + F64(chain_bytes) / 2.0,
  )

  Plan { style: :incremental, interval, bytes_per_save, disk_bytes, lost_per_week }
}

fn best(plan_for: fn(Duration) -> Plan) -> Plan {
  plans = intervals.map(plan_for)
  plans.min_by(plan => plan.lost_per_week) else panic("there are intervals to try")
}

// The sizes are averages. By Daly's model (2006), work of length T with a save of length C takes
// M e^(R/M) (e^((T + C)/M) - 1), where R is a restart's length and M the time between failures.
fn Machine.loss(self, interval: Duration, saved_bytes: F64, restored_bytes: F64) -> Duration {
  work = interval.float_seconds()
  between_failures = @time_between_failures.float_seconds()
  save = @fixed_cost.float_seconds() + saved_bytes / F64(@bytes_per_second)
  restart = restored_bytes / F64(@bytes_per_second)
  expected = between_failures * (restart / between_failures).exp()
    * ((work + save) / between_failures).expm1()
  lost_seconds = (1.0 - work / expected) * week.float_seconds()
  Duration.from_float_seconds(lost_seconds) else panic("no more than the week can be lost")
}

pub fn choose(full: Plan, incremental: Plan) -> Plan {
  claim result == full or result == incremental
  claim result == full or result.lost_per_week < full.lost_per_week
  claim result.lost_per_week - incremental.lost_per_week < 1h

  if full.lost_per_week - incremental.lost_per_week >= worthwhile_saving {
    incremental
  } else {
    full
  }
}

// The best plan of each style.
pub data Comparison {
  full: Plan,
  incremental: Plan,

  // In a short watch, one burst of writes can look like steady growth, and decide the style. If it
  // may have, this is what saving only the changes would win back were the change to level off.
  saving_if_level: Duration?,
}

pub fn compare(machine: Machine, change: Curve, page_size: Int) -> Comparison {
  claim result.full == best_full(machine, change.peak_pages * page_size)
  claim result.incremental == best_incremental(machine, change, page_size, :keeps_growing)

  full = best_full(machine, change.peak_pages * page_size)
  incremental = best_incremental(machine, change, page_size)
  if_level = best_incremental(machine, change, page_size, :levels_off)
  is_settled = choose(full, if_level).style == choose(full, incremental).style
  Comparison {
    full,
    incremental,
    saving_if_level: if is_settled { none } else { full.lost_per_week - if_level.lost_per_week },
  }
}
