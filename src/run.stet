// A run through one log: reads it a line at a time, and writes each record as soon as it's known.
import io
import tasks
import ./log_format { LogFormat, NotEvent, OwnRecord }
import ./messages { Failure, warn }
import ./records
import ./reorder { Late }
import ./run_files { Log, Output }
import ./session { Ended }
import ./sessionizer { Sessionizer }

type Run {
  format: LogFormat,
  sessionizer: Sessionizer,
  late_report: read Output,
  skipped_file: read Output?,
  line_count: Int = 0,
  skipped_count: Int = 0,
  late_count: Int = 0,
  furthest_behind: Late? = none,
  is_at_own_record: Bool = false,  // Whether the last line was one, which ends the log.
}
  // So each event has a later line than those before it, which settles ties between their times.
  claim every event in @sessionizer.arrived() { event.line <= @line_count }

fn print_sessions(sessions: [Ended]) {
  // Each session's record is written once, in order, and no failure is hidden.
  claim if succeeds { io.write_stdout never failed }
  claim if succeeds { io.write_stdout.calls.size == sessions.size }
  claim before io.write_stdout(text) {
    sessions.get(io.write_stdout.calls.size) is some(ended) and text == records.session_line(ended)
  }

  for ended in sessions {
    io.write_stdout(records.session_line(ended)) catch e {
      if e.reason is :closed { fail Failure.output_closed }
      fail Failure.write_failed("the sessions are incomplete: {e}")
    }
  }
}

fn Run.add_late(edit self, take late: Late) {
  claim if succeeds {
    any io.File.add(_, text) returned _ { text == records.late_line(old late) }
  }

  claim io.File.add.calls.size <= 1
  claim before io.File.add(file, _) { identical(file, old @late_report.file) }

  @late_report.add(records.late_line(late))
  @late_count += 1
  if @furthest_behind is some(worst) and worst.behind() >= late.behind() { return }
  @furthest_behind = late
}

fn Run.skip(edit self, line: [u8], reason: Str) {
  // If there's a file for it, the line's record is written there once, and no failure is hidden.
  claim io.File.add.calls.size == if old @skipped_file is none { 0 } else { 1 }
  claim if succeeds { io.File.add never failed }
  claim before io.File.add(file, text) {
    old @skipped_file is some(kept)
      and identical(file, kept.file)
      and text == records.skipped_line(old @line_count, reason, line)
  }

  @skipped_count += 1
  warn("line {@line_count} was skipped: {reason}")
  file = @skipped_file else return
  file.add(records.skipped_line(@line_count, reason, line))
}

fn Run.add_line(edit self, line: [u8]) {
  proved require not @is_at_own_record

  // Unless the line is blank, it's read under its own number.
  claim @line_count == old @line_count + 1
  claim line.trim().is_empty() or LogFormat.read called
  claim before LogFormat.read(format, number, bytes) {
    format.is_piped == old @format.is_piped and number == old @line_count + 1 and bytes == line
  }

  // A line that isn't an event is reported, and counted for the exit code.
  claim after LogFormat.read(_, _, _) failed NotEvent(_) { warn called }
  claim @skipped_count == old @skipped_count + if LogFormat.read failed NotEvent(_) { 1 } else { 0 }

  // Just such a line is kept, once, with its own number, text and reason.
  claim Run.skip.calls.size == if LogFormat.read failed NotEvent(_) { 1 } else { 0 }
  claim if succeeds { Run.skip never failed }
  claim never uses files except [Run.skip, Run.add_late]
  claim before Run.skip(run, text, reason) {
    run.line_count == old @line_count + 1
      and identical(run.skipped_file, old @skipped_file)
      and text == line
      and any LogFormat.read(format, _, _) failed NotEvent(problem) {
        reason == format.describe(problem)
      }
  }

  // A record that has come back through a pipe ends the log, and is neither placed nor skipped.
  claim @is_at_own_record == (not line.trim().is_empty() and (old @format).must_stop_at(line))
  claim @is_at_own_record == LogFormat.read failed OwnRecord(_)
  claim if @is_at_own_record { Sessionizer.add never called and Run.skip never called }

  // Its event goes to the sessionizer once, and whatever comes out is written once.
  claim after LogFormat.read(_, _, _) returned event { Sessionizer.add(_, event) called }
  claim after Sessionizer.add(_, _) returned :accepted(ended) { print_sessions(ended) called }
  claim after Sessionizer.add(_, _) returned :late(late) { Run.add_late(_, late) called }
  claim Sessionizer.add.calls.size <= 1
  claim print_sessions.calls.size + Run.add_late.calls.size <= 1
  claim if succeeds { print_sessions never failed and Run.add_late never failed }

  @line_count += 1
  if line.trim().is_empty() { return }
  event = @format.read(@line_count, line) catch e {
    match e {
      NotEvent(problem) => @skip(line, @format.describe(problem))
      OwnRecord(_) => @is_at_own_record = true
    }

    return
  }

  match @sessionizer.add(event) {
    :accepted(ended) => print_sessions(ended)
    :late(late) => @add_late(late)
  }
}

// Whether a signal has come. It has a name here so that a claim can ask about its answer.
fn is_stopping() -> Bool { tasks.is_canceled() }

// Reads whole lines until the log ends, or a signal or one of the tool's own records comes. Returns
// the error that stopped it, if any.
fn Run.add_lines(edit self, edit log: Log) -> io.Error? {
  proved require not @is_at_own_record

  claim if succeeds { Run.add_line never failed }
  claim @is_at_own_record == LogFormat.read failed OwnRecord(_)
  claim @skipped_count >= old @skipped_count
  claim (@skipped_count > old @skipped_count) == LogFormat.read failed NotEvent(_)

  // It reads to the end of the log, unless a signal or one of the tool's own records came, or it
  // returns the error that a read gave.
  claim if succeeds and result is none {
    io.Reader.read_line never failed
      and (last io.Reader.read_line returned none
        or last is_stopping returned true
        or @is_at_own_record)
  }

  claim if succeeds and result is some(e) { io.Reader.read_line failed e }

  // A line that has been taken from a pipe can't be read again, so none is left behind.
  claim if succeeds and result is none and not @is_at_own_record {
    not log.reader.buffered().has('\n')
  }

  // Each line is added once, before the next is read.
  claim after io.Reader.read_line(_) returned some(_) { Run.add_line called }
  claim before io.Reader.read_line(_) { io.Reader.read_line.calls.size == Run.add_line.calls.size }
  claim before Run.add_line(_, line) {
    Run.add_line.calls.size < io.Reader.read_line.calls.size
      and last io.Reader.read_line returned some(read)
      and read == line
  }

  while log.reader.buffered().has('\n') or not is_stopping() {
    invariant identical(@format, old @format) and identical(@skipped_file, old @skipped_file)
    invariant not @is_at_own_record

    // A skipped line stays counted, even if a later line's write fails.
    invariant @skipped_count >= old @skipped_count
    invariant (@skipped_count > old @skipped_count) == LogFormat.read failed NotEvent(_)

    line = (log.read_line() catch e { return e }) else break

    // A cancel mustn't drop a record that has already left the sessionizer.
    tasks.uncanceled(forever, () => @add_line(line))
    if @is_at_own_record { break }
  }

  none
}

// A signal or a read error can stop the reading in the middle of a line, or just short of its
// newline. `rest` is what had come of that line, which counts if all of its object is there.
fn Run.add_unfinished_line(edit self, rest: [u8]) {
  claim Run.add_line.calls.size
    == if not old @is_at_own_record and log_format.is_whole_object(rest) { 1 } else { 0 }

  if @is_at_own_record or not log_format.is_whole_object(rest) { return }

  // As in `read_line`, a byte-order mark isn't part of the first line.
  line = if @line_count == 0 { rest.strip_prefix("\u{feff}") else rest } else { rest }
  tasks.uncanceled(forever, () => @add_line(line))
}

fn Run.finish(take self) {
  claim if succeeds { Sessionizer.finish called and print_sessions never failed }
  claim after Sessionizer.finish(_) returned ended { print_sessions(ended) called }
  claim print_sessions.calls.size <= 1

  Run { sessionizer, late_count, furthest_behind, .. } = take self
  lacks_quorum = sessionizer.lacks_quorum()
  worst_lag = sessionizer.worst_lag()
  ended = sessionizer.finish()
  tasks.uncanceled(forever, () => print_sessions(ended))

  // This shows what skew would have been enough, or which line has a wrong date.
  if furthest_behind is some(late) {
    worst = "line {late.event.line} was {late.behind()} behind line {late.log_time.line}"
    warn("{late_count.with_noun("late event", "late events")}; at worst, {worst}")
  }

  if lacks_quorum { warn("the log had fewer clocks than --quorum") }
  if worst_lag is some(lag) {
    evidence = "line {lag.line} was {lag.behind} behind line {lag.newest_line}"
    warn("clock {lag.newest_clock} may be fast: {evidence}")
  }
}

// Reads the log and writes its records. Returns how many lines were skipped.
pub fn group_log(
  format: LogFormat,
  take sessionizer: Sessionizer,
  edit log: Log,
  late_report: Output,
  skipped_file: Output?,
) -> Int {
  proved require sessionizer.arrived().size == 0

  // However the reading stopped, the open sessions are written, unless a write has already failed.
  claim after Run.add_lines(_, _) returned _ { Run.finish called or Run.add_line failed _ }
  claim if succeeds { Run.finish returned _ }
  claim if succeeds { Run.add_lines never failed and Run.add_line never failed }

  claim if succeeds { (result > 0) == LogFormat.read failed NotEvent(_) }

  // Skipped lines and late events each go to the file that's meant for them, and nothing else does.
  claim before Run.skip(run, _, _) { identical(run.skipped_file, skipped_file) }
  claim before Run.add_late(run, _) { identical(run.late_report, late_report) }
  claim never uses files except [files.read, Run.add_line]

  // Every line of a piped log is checked for being one of the tool's own records, which fails the
  // run.
  claim before LogFormat.read(used, _, _) { used.is_piped == format.is_piped }
  claim if succeeds { LogFormat.read never failed OwnRecord(_) }

  // A read error fails the run, unless it came from a signal.
  claim if succeeds {
    every Run.add_lines(_, _) returned error { error is none or error?.reason == :canceled }
  }

  var run = Run { format, sessionizer, late_report, skipped_file }
  read_error = run.add_lines(edit log)
  run.add_unfinished_line(log.reader.buffered())

  Run { line_count, skipped_count, is_at_own_record, .. } = run
  run.finish()
  if is_at_own_record {
    problem = "line {line_count} is one of this tool's own records"
    fail Failure.read_failed("the log was cut short: {problem}")
  }

  if read_error is some(e) and e.reason is not :canceled {
    fail Failure.read_failed("the log was cut short: {e}")
  }

  skipped_count
}
