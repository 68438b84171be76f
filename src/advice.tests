import random
import ./helpers { curve_of }

const gigabyte = 1_000_000_000

const cluster = Machine {
  bytes_per_second: 100_000_000,
  time_between_failures: 48h,
  fixed_cost: 0s,
}

test "the full interval is close to Young's rule" {
  gigabytes = each(1, 10, 100)
  young = (2.0 * F64(gigabytes) * 10.0 * 48h.float_seconds()).sqrt()
  expect 0.8 < best_full(cluster, gigabytes * gigabyte).interval.float_seconds() / young < 1.25
}

test "saving the changes wins when little changes" {
  change = curve_of(["..........", "w.........", "w........."], 10s)
  full = best_full(cluster, 100 * gigabyte)
  chosen = choose(full, best_incremental(cluster, change, page_size: 10 * gigabyte))
  expect chosen.style is :incremental and chosen.interval < full.interval
  expect chosen.bytes_per_save == 10 * gigabyte and chosen.disk_bytes == 290 * gigabyte
}

test "full checkpoints win if all changes, if all will in time, or if they're cheap anyway" {
  (second_sample, bytes) =
    each(("wwww", 100 * gigabyte), (".w..", 100 * gigabyte), ("w...", 1_000_000))
  change = curve_of(["....", "w...", second_sample], 10s)
  incremental = best_incremental(cluster, change, page_size: bytes / 4)
  expect choose(best_full(cluster, bytes), incremental).style is :full
}

test "extreme machines still get a plan" {
  machine = Machine {
    bytes_per_second: each(1, Int.max_value()),
    time_between_failures: each(1us, Duration.from_seconds(Int.max_value())),
    fixed_cost: each(0s, 1_000_000h),
  }

  bytes = each(0, 1 << 46)
  expect 0s <= best_full(machine, bytes).lost_per_week <= week
  change = curve_of(["..", "w."], 1us)
  expect 0s <= best_incremental(machine, change, page_size: bytes / 2).lost_per_week <= week
}

// Plays out random failures one by one, with no formula, and returns the share of the time lost.
fn played_loss(plan: Plan, state_bytes: Int, cycle: Int) -> F64 {
  speed = F64(cluster.bytes_per_second)
  var rng = random.new(7), total = 0.0, useful = 0.0, saves = 1
  for _ in 0..20_000 {
    var left = -(1.0 - rng.float()).ln() * cluster.time_between_failures.float_seconds()
    total += left
    left -= F64(state_bytes + (saves - 1) % cycle * plan.bytes_per_save) / speed
    loop {
      bytes = if saves % cycle == 0 { state_bytes } else { plan.bytes_per_save }
      left -= plan.interval.float_seconds() + F64(bytes) / speed
      if left < 0.0 { break }
      useful += plan.interval.float_seconds()
      saves += 1
    }
  }

  1.0 - useful / total
}

test "the predicted loss matches runs with random failures" {
  bytes = 100 * gigabyte
  change = curve_of(["..........", "w.........", "w........."], 10s)
  (plan, cycle) =
    each((best_full(cluster, bytes), 1), (best_incremental(cluster, change, bytes / 10), 20))
  predicted = plan.lost_per_week.float_seconds() / week.float_seconds()
  expect 0.97 < predicted / played_loss(plan, bytes, cycle) < 1.03
}
