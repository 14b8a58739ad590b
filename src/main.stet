// The command: reads the options, has the files opened, and catches signals during the run.
import cli
import io
import sockets
import ./condition { Condition }
import ./log_format { EpochUnit, LogFormat, NotEvent }
import ./messages { Failure }
import ./run { group_log }
import ./run_files { Paths, RunFiles }
import ./sessionizer { Sessionizer }
import ./shift

type Span = Duration where it >= 0s
type Quorum = Int where it >= 1

// Groups a log of JSON lines into each user's sessions, and prints a JSON line for each session.
data Options {
  log: cli.FileOrDash?,  // the log (standard input if there's none)
  start: Text,  // what starts a session, such as 'event = "login"'
  end: Text,  // what ends one, such as 'event in ("logout", "crash")'
  idle: Span,  // the longest gap within a session, such as 30m
  skew: Span,  // how far out of order an event may be, such as 5s
  late: cli.File,  // where to write the events that are later than that
  skipped: cli.File?,  // where to write the lines that aren't events
  user_field: Text = "user",  // the field that says whose event it is
  time_field: Text = "time",  // the field that says when it happened
  epoch_unit: EpochUnit = :seconds,  // what a time counts if it's a number
  clock_field: Text?,  // the field that says whose clock it is (the user's by default)
  quorum: Quorum = 1,  // how many clocks it takes to move the log's time on
  shifts: List<cli.AnyText>,  // add TIME to the times from CLOCK, such as web8=-90s
}

Options is cli.Cli {
  log as "LOG"
  start as "--start CONDITION"
  end as "--end CONDITION"
  user_field as "--user-field NAME"
  time_field as "--time-field NAME"
  epoch_unit as "--epoch-unit"
  clock_field as "--clock-field NAME"
  quorum as "--quorum N"
  shifts as "--shift CLOCK=TIME"
}

fn Options.paths(self) -> Paths {
  Paths { log: @log?.path(), late: @late.path(), skipped: @skipped?.path() }
}

// No record is written at a time when a signal would just kill the tool.
claim before io.write_stdout(_) inside sockets.until_signal { true }
claim before io.File.add(_, _) inside sockets.until_signal { true }

fn parse_condition(option: Str, text: Str) -> Condition {
  condition.parse(text) catch e { fail Failure.bad_option("{option}: {e.message}") }
}

fn parse_shifts(texts: [cli.AnyText]) -> Map<Text, Duration> {
  var shifts = Map<Text, Duration>()
  for text in texts {
    parsed = shift.parse(text.text())
      else fail Failure.bad_option("--shift has to be CLOCK=TIME, such as web8=-90s")
    if shifts.put(parsed.clock, parsed.amount) is not none {
      fail Failure.bad_option("--shift was given twice for the clock {parsed.clock}")
    }
  }

  shifts
}

// Returns 1 if any line was skipped, and otherwise 0.
fn sessionize(options: Options) -> u8 {
  // The log is grouped once, and the tool doesn't succeed or end by a signal until that's done.
  claim group_log.calls.size <= 1
  claim before Signals.exit_with_signal(_) { group_log returned _ }
  claim if succeeds { group_log returned _ and io.File.close returned _ }
  claim if succeeds {
    io.File.close never failed
      and io.File.close.calls.size == if options.skipped is none { 1 } else { 2 }
  }

  claim if succeeds {
    result == if LogFormat.read failed NotEvent(_) { 1 } else { 0 }
  }

  // One sessionizer sees the whole log, with the limits that were asked for.
  claim Sessionizer.new.calls.size <= 1
  claim before Sessionizer.new(idle_timeout, skew, quorum) {
    idle_timeout == options.idle and skew == options.skew and quorum == options.quorum
  }

  // The log is taken to be piped unless it was seen to be a file or a device.
  claim before group_log(used, _, _, _, _) {
    used.is_piped or run_files.was_seen_not_to_be_piped(options.log?.path())
  }

  // The run has the files that the options name, and no other file is changed.
  claim run_files.open.calls.size <= 1
  claim before run_files.open(paths) { paths == options.paths() }
  claim before group_log(_, _, _, late_report, skipped_file) {
    run_files.was_created(late_report, options.late.path()) and match skipped_file {
      some(output) => options.skipped is some(named) and run_files.was_created(output, named.path())
      none => options.skipped is none
    }
  }

  claim never uses files except [files.read, run_files.open, io.File.add, io.File.close]

  // These come first, so that a mistyped option doesn't cost the last run's files.
  shifts = parse_shifts(options.shifts)
  start = parse_condition("--start", options.start)
  end = parse_condition("--end", options.end)

  var RunFiles { log, late_report, skipped_file } = run_files.open(options.paths())
  format = LogFormat {
    user_field: options.user_field,
    time_field: options.time_field,
    clock_field: options.clock_field,
    shifts,
    epoch_unit: options.epoch_unit,
    start,
    end,
    is_piped: log.is_piped,
  }

  // A failure is carried out as a value, since a signal would otherwise replace its exit code.
  var skipped_count = 0
  (failure, signal) = sockets.until_signal([:int, :term, :hup], forever, () => {
    sessionizer = Sessionizer(options.idle, options.skew, options.quorum)
    skipped_count = group_log(format, sessionizer, edit log, late_report, skipped_file) catch e {
      return some(e)
    }

    none
  })

  if failure is some(e) { fail e }
  late_report.close()
  if take skipped_file is some(output) { output.close() }
  if signal is some(received) { Signals.exit_with_signal(received) }
  if skipped_count > 0 { 1 } else { 0 }
}

fn main() -> u8 {
  options = cli.read<Options>("sessionize") catch e { return cli.report(e) }
  sessionize(options) catch failure { messages.report_failure(failure) }
}
