import cli
import io
import sockets
import system
import ./advice { Machine }
import ./job { Failure, Job, Pids }
import ./kernel { Kernel }
import ./report
import ./self_test
import ./units
import ./watch { Schedule }
import ./zeros

// Measures which memory pages a simulation rewrites, to plan its checkpoints.
type Action =
  | watch(pids: Pids, Options)  // sample running processes as one job, and report how much changes
  | self_test                   // check that this kernel's page-written markers work

type Length = Duration where it > 0s, "has to be more than 0s"
type Cost = Duration where it >= 0s, "can't be negative"

data Options {
  sample_length: Length = 10s,     // how long each sample lasts
  total: Length = 10m,             // how long to watch. Ctrl-C reports sooner
  regions: Size = 3,               // how many of the largest regions of each kind to list
  disk_speed: units.Speed?,        // bytes per second, such as 500MB
  time_between_failures: Length?,  // the mean time between failures, such as 2d
  fixed_cost: Cost = 1s,           // what each checkpoint costs besides writing it
  skip_zeros: Bool = false,        // leave out private pages that are known to hold only zeros
}
  where sample_length <= total, "--for is shorter than --every",
    (disk_speed is none) == (time_between_failures is none),
    "--disk-speed and --failure-every go together"

Action is cli.Cli

Options is cli.Cli {
  sample_length as "--every TIME",
  total as "--for TIME",
  disk_speed as "--disk-speed SPEED",
  time_between_failures as "--failure-every TIME",
  fixed_cost as "--fixed-cost TIME"
}

fn Options.machine(self) -> Machine? {
  Machine {
    bytes_per_second: try @disk_speed?.bytes_per_second,
    time_between_failures: try @time_between_failures,
    fixed_cost: @fixed_cost,
  }
}

// Change is only measured after the self-test has passed.
claim before watch.measure(_, _, _) { last self_test.find_fault returned none }
claim never uses Kernel.clear_markers except [watch.measure, self_test.find_fault]

// A process's ID can be used again, so it's looked up only once.
claim before Kernel.open(_, opened) { not Kernel.open(pid: opened) called }
claim never uses Kernel.open_self except [self_test.find_fault]

const exit_failed: u8 = 1
const exit_no_markers: u8 = 3

fn run_self_test() -> u8 {
  if self_test.find_fault() is some(fault) {
    Console.print(fault_text(fault))
    return exit_no_markers
  }

  Console.print("The page-written markers work.")
  0
}

fn fault_text(fault: self_test.Fault) -> Text {
  "The page-written markers don't work here: {fault.explanation()}."
}

const no_estimate = "So no estimate of change is made."

fn run_watch(pids: Pids, options: Options) -> u8 {
  claim if succeeds and result == 0 { self_test.find_fault returned none }
  claim before Kernel.open(_, opened) { pids.has(opened) }

  claim if not options.skip_zeros { zeros.leave_out never called }

  // What's printed is the report on what was measured.
  claim if succeeds and result == 0 {
    any watch.measure(_, _, _) returned measured {
      io.printed() == "{report.whole(measured, options.regions, options.machine())}\n"
    }
  }

  // If the self-test fails, all that's printed is why, the state's size and a plan to save it all.
  claim if succeeds {
    last self_test.find_fault returned found
      and if found is some(fault) {
        result == 3
          and any Job.state(_) returned state {
            plan = report.full_only(state, options.machine())
            io.printed() == "{fault_text(fault)}\n{no_estimate}\n{plan}\n"
          }
      }
  }

  if self_test.find_fault() is some(fault) {
    Console.print(fault_text(fault))
    Console.print(no_estimate)
    state = Job.open(pids, options.skip_zeros).state()
    Console.print(report.full_only(state, options.machine()))
    return exit_no_markers
  }

  var watched = Job.open(pids, options.skip_zeros)
  schedule = Schedule { sample_length: options.sample_length, total: options.total }
  measured = sockets.receive_signals([:int, :term], stop => {
    io.print_error("Watching for {units.length(schedule.total)}. Press Ctrl-C to report sooner.")
    watch.measure(edit watched, schedule, stop)
  })

  if measured.curve.samples() == 0 {
    cause = if measured.ending is :process_ended(pid) {
      "process {pid} ended"
    } else {
      "interrupted"
    }

    return report_error("{cause} before the first sample")
  }

  Console.print(report.whole(measured, options.regions, options.machine()))
  0
}

fn explain(failure: Failure) -> Text {
  pid = failure.pid
  match failure.cause {
    :problem(:missing) => "process {pid} isn't running, or has no memory of its own"
    :problem(:denied) => "access to process {pid} is denied. Run this as the user who owns it"
    :problem(:busy) => "another run is already watching process {pid}"
    :problem(:other(reason)) => "can't watch process {pid}: {reason}"
    :thread => "{pid} is a thread. Give the Tgid from /proc/{pid}/status"
    :malformed(line) => "can't understand this line of smaps for process {pid}: {line}"
  }
}

fn report_error(message: Str) -> u8 {
  io.report(exit_failed, "pagechurn: {system.unquoted_line(message)}")
}

fn main() -> u8 {
  action = cli.read<Action>("pagechurn") catch e { return cli.report(e) }
  match action {
    :self_test => run_self_test()
    :watch(pids, options) => run_watch(pids, options) catch failure {
      report_error(explain(failure))
    }
  }
}
