// The command: reads the log a line at a time, and writes each record as soon as it's known.
import cli
import file_changes
import io
import json
import sockets
import system
import tasks
import ./condition { Condition }
import ./log_format { EpochUnit, LogFormat, NotEvent, OwnRecord }
import ./messages { Failure, warn }
import ./own_records { RecordKind }
import ./records
import ./reorder { Late }
import ./session { Ended }
import ./sessionizer { Sessionizer }
import ./shift

type Span = Duration where it >= 0s
type Quorum = Int where it >= 1

// Groups a log of JSON lines into each user's sessions, and prints a JSON line for each session.
data Options {
  log: cli.FileOrDash?,  // the log (standard input if there's none)
  start: Text,  // what starts a session, such as 'event = "login"'
  end: Text,  // what ends one, such as 'event in ("logout", "crash")'
  idle: Span,  // the longest gap within a session, such as 30m
  skew: Span,  // how far out of order an event may be, such as 5s
  late: cli.File,  // where to write the events that are later than that
  skipped: cli.File?,  // where to write the lines that aren't events
  user_field: Text = "user",  // the field that says whose event it is
  time_field: Text = "time",  // the field that says when it happened
  epoch_unit: EpochUnit = :seconds,  // what a time counts if it's a number
  clock_field: Text?,  // the field that says whose clock it is (the user's by default)
  quorum: Quorum = 1,  // how many clocks it takes to move the log's time on
  shifts: List<cli.AnyText>,  // add TIME to the times from CLOCK, such as web8=-90s
}

Options is cli.Cli {
  log as "LOG"
  start as "--start CONDITION"
  end as "--end CONDITION"
  user_field as "--user-field NAME"
  time_field as "--time-field NAME"
  epoch_unit as "--epoch-unit"
  clock_field as "--clock-field NAME"
  quorum as "--quorum N"
  shifts as "--shift CLOCK=TIME"
}

// A run through one log.
type Run {
  format: LogFormat,
  sessionizer: Sessionizer,
  late_report: read io.File,
  skipped_file: read io.File?,
  line_count: Int = 0,
  skipped_count: Int = 0,
  late_count: Int = 0,
  furthest_behind: Late? = none,
  is_at_own_record: Bool = false,  // Whether the last line was one, which ends the log.
}
  // So each event has a later line than those before it, which settles ties between their times.
  claim every event in @sessionizer.arrived() { event.line <= @line_count }

// No record is written at a time when a signal would just kill the tool.
claim before io.write_stdout(_) inside sockets.until_signal { true }
claim before io.File.add(_, _) inside sockets.until_signal { true }

fn print_sessions(sessions: [Ended]) {
  // Each session's record is written once, in order, and no failure is hidden.
  claim if succeeds { io.write_stdout never failed }
  claim if succeeds { io.write_stdout.calls.size == sessions.size }
  claim before io.write_stdout(text) {
    sessions.get(io.write_stdout.calls.size) is some(ended) and text == records.session_line(ended)
  }

  for ended in sessions {
    io.write_stdout(records.session_line(ended)) catch e {
      if e.reason is :closed { fail Failure.output_closed }
      fail Failure.write_failed("the sessions are incomplete: {e}")
    }
  }
}

fn late_report_failure(e: io.Error) -> Failure { :write_failed("can't write the late report: {e}") }

fn Run.add_late(edit self, take late: Late) {
  claim if succeeds {
    any io.File.add(_, text) returned _ { text == records.late_line(old late) }
  }

  claim io.File.add.calls.size <= 1
  claim before io.File.add(file, _) { identical(file, old @late_report) }

  @late_report.add(records.late_line(late)) catch e { fail late_report_failure(e) }
  @late_count += 1
  if @furthest_behind is some(worst) and worst.behind() >= late.behind() { return }
  @furthest_behind = late
}

fn skipped_file_failure(e: io.Error) -> Failure {
  :write_failed("can't write the skipped lines: {e}")
}

fn Run.skip(edit self, line: [u8], reason: Str) {
  // If there's a file for it, the line's record is written there once, and no failure is hidden.
  claim io.File.add.calls.size == if old @skipped_file is none { 0 } else { 1 }
  claim if succeeds { io.File.add never failed }
  claim before io.File.add(file, text) {
    old @skipped_file is some(kept)
      and identical(file, kept)
      and text == records.skipped_line(old @line_count, reason, line)
  }

  @skipped_count += 1
  warn("line {@line_count} was skipped: {reason}")
  file = @skipped_file else return
  file.add(records.skipped_line(@line_count, reason, line)) catch e { fail skipped_file_failure(e) }
}

fn Run.add_line(edit self, line: [u8]) {
  proved require not @is_at_own_record

  // Unless the line is blank, it's read under its own number.
  claim @line_count == old @line_count + 1
  claim line.trim().is_empty() or LogFormat.read called
  claim before LogFormat.read(format, number, bytes) {
    format.is_piped == old @format.is_piped and number == old @line_count + 1 and bytes == line
  }

  // A line that isn't an event is reported, and counted for the exit code.
  claim after LogFormat.read(_, _, _) failed NotEvent(_) { warn called }
  claim @skipped_count == old @skipped_count + if LogFormat.read failed NotEvent(_) { 1 } else { 0 }

  // Just such a line is kept, once, with its own number, text and reason.
  claim Run.skip.calls.size == if LogFormat.read failed NotEvent(_) { 1 } else { 0 }
  claim if succeeds { Run.skip never failed }
  claim never uses files except [Run.skip, Run.add_late]
  claim before Run.skip(run, text, reason) {
    run.line_count == old @line_count + 1
      and identical(run.skipped_file, old @skipped_file)
      and text == line
      and any LogFormat.read(format, _, _) failed NotEvent(problem) {
        reason == format.describe(problem)
      }
  }

  // A record that has come back through a pipe ends the log, and is neither placed nor skipped.
  claim @is_at_own_record == (not line.trim().is_empty() and (old @format).must_stop_at(line))
  claim @is_at_own_record == LogFormat.read failed OwnRecord(_)
  claim if @is_at_own_record { Sessionizer.add never called and Run.skip never called }

  // Its event goes to the sessionizer once, and whatever comes out is written once.
  claim after LogFormat.read(_, _, _) returned event { Sessionizer.add(_, event) called }
  claim after Sessionizer.add(_, _) returned :accepted(ended) { print_sessions(ended) called }
  claim after Sessionizer.add(_, _) returned :late(late) { Run.add_late(_, late) called }
  claim Sessionizer.add.calls.size <= 1
  claim print_sessions.calls.size + Run.add_late.calls.size <= 1
  claim if succeeds { print_sessions never failed and Run.add_late never failed }

  @line_count += 1
  if line.trim().is_empty() { return }
  event = @format.read(@line_count, line) catch e {
    match e {
      NotEvent(problem) => @skip(line, @format.describe(problem))
      OwnRecord(_) => @is_at_own_record = true
    }

    return
  }

  match @sessionizer.add(event) {
    :accepted(ended) => print_sessions(ended)
    :late(late) => @add_late(late)
  }
}

// Whether a signal has come. It has a name here so that a claim can ask about its answer.
fn is_stopping() -> Bool { tasks.is_canceled() }

// Reads until the log ends, or a signal or one of the tool's own records comes. Returns the error
// that stopped it, if any.
fn Run.add_lines(edit self, edit log: io.Reader) -> io.Error? {
  proved require not @is_at_own_record

  claim if succeeds { Run.add_line never failed }
  claim @is_at_own_record == LogFormat.read failed OwnRecord(_)
  claim @skipped_count >= old @skipped_count
  claim (@skipped_count > old @skipped_count) == LogFormat.read failed NotEvent(_)

  // It reads to the end of the log, unless a signal or one of the tool's own records came, or it
  // returns the error that a read gave.
  claim if succeeds and result is none {
    io.Reader.read_line never failed
      and (last io.Reader.read_line returned none
        or last is_stopping returned true
        or @is_at_own_record)
  }

  claim if succeeds and result is some(e) { io.Reader.read_line failed e }

  // A line that has been taken from a pipe can't be read again, so none is left behind.
  claim if succeeds and result is none and not @is_at_own_record { not log.buffered().has('\n') }

  // Each line is added once, before the next is read.
  claim after io.Reader.read_line(_) returned some(_) { Run.add_line called }
  claim before io.Reader.read_line(_) { io.Reader.read_line.calls.size == Run.add_line.calls.size }
  claim before Run.add_line(_, line) {
    Run.add_line.calls.size < io.Reader.read_line.calls.size
      and last io.Reader.read_line returned some(read)
      and read == line
  }

  while log.buffered().has('\n') or not is_stopping() {
    invariant identical(@format, old @format) and identical(@skipped_file, old @skipped_file)
    invariant not @is_at_own_record

    // A skipped line stays counted, even if a later line's write fails.
    invariant @skipped_count >= old @skipped_count
    invariant (@skipped_count > old @skipped_count) == LogFormat.read failed NotEvent(_)

    line = (log.read_line() catch e { return e }) else break

    // A cancel mustn't drop a record that has already left the sessionizer.
    tasks.uncanceled(forever, () => @add_line(line))
    if @is_at_own_record { break }
  }

  none
}

fn Run.finish(take self) {
  claim if succeeds { Sessionizer.finish called and print_sessions never failed }
  claim after Sessionizer.finish(_) returned ended { print_sessions(ended) called }
  claim print_sessions.calls.size <= 1

  Run { sessionizer, late_count, furthest_behind, .. } = take self
  lacks_quorum = sessionizer.lacks_quorum()
  worst_lag = sessionizer.worst_lag()
  ended = sessionizer.finish()
  tasks.uncanceled(forever, () => print_sessions(ended))

  // This shows what skew would have been enough, or which line has a wrong date.
  if furthest_behind is some(late) {
    worst = "line {late.event.line} was {late.behind()} behind line {late.log_time.line}"
    warn("{late_count.with_noun("late event", "late events")}; at worst, {worst}")
  }

  if lacks_quorum { warn("the log had fewer clocks than --quorum") }
  if worst_lag is some(lag) {
    evidence = "line {lag.line} was {lag.behind} behind line {lag.newest_line}"
    warn("clock {lag.newest_clock} may be fast: {evidence}")
  }
}

// Reads the log and writes its records. Returns how many lines were skipped.
fn group_log(
  options: Options,
  format: LogFormat,
  edit log: io.Reader,
  late_report: io.File,
  skipped_file: io.File?,
) -> Int {
  // However the reading stopped, the open sessions are written, unless a write has already failed.
  claim after Run.add_lines(_, _) returned _ { Run.finish called or Run.add_line failed _ }
  claim if succeeds { Run.finish returned _ }
  claim if succeeds { Run.add_lines never failed and Run.add_line never failed }

  claim if succeeds { (result > 0) == LogFormat.read failed NotEvent(_) }

  // Skipped lines and late events each go to the file that's meant for them, and nothing else does.
  claim before Run.skip(run, _, _) { identical(run.skipped_file, skipped_file) }
  claim before Run.add_late(run, _) { identical(run.late_report, late_report) }
  claim never uses files except [files.read, Run.add_line]

  // Every line of a piped log is checked for being one of the tool's own records, which fails the
  // run.
  claim before LogFormat.read(used, _, _) { used.is_piped == format.is_piped }
  claim if succeeds { LogFormat.read never failed OwnRecord(_) }

  // A read error fails the run, unless it came from a signal.
  claim if succeeds {
    every Run.add_lines(_, _) returned error { error is none or error?.reason == :canceled }
  }

  // One sessionizer sees the whole log, with the limits that were asked for.
  claim Sessionizer.new.calls.size <= 1
  claim before Sessionizer.new(idle_timeout, skew, quorum) {
    idle_timeout == options.idle and skew == options.skew and quorum == options.quorum
  }

  sessionizer = Sessionizer(options.idle, options.skew, options.quorum)
  var run = Run { format, sessionizer, late_report, skipped_file }
  read_error = run.add_lines(edit log)

  // Reading may have stopped in the middle of a line, or just short of its newline.
  rest = log.buffered()
  if not run.is_at_own_record and log_format.is_whole_object(rest) {
    // As in `read_line`, a byte-order mark isn't part of the first line.
    line = if run.line_count == 0 { rest.strip_prefix("\u{feff}") else rest } else { rest }
    tasks.uncanceled(forever, () => run.add_line(line))
  }

  Run { line_count, skipped_count, is_at_own_record, .. } = run
  run.finish()
  if is_at_own_record {
    problem = "line {line_count} is one of this tool's own records"
    fail Failure.read_failed("the log was cut short: {problem}")
  }

  if read_error is some(e) and e.reason is not :canceled {
    fail Failure.read_failed("the log was cut short: {e}")
  }

  skipped_count
}

fn parse_condition(option: Str, text: Str) -> Condition {
  condition.parse(text) catch e { fail Failure.bad_option("{option}: {e.message}") }
}

fn parse_shifts(texts: [cli.AnyText]) -> Map<Text, Duration> {
  var shifts = Map<Text, Duration>()
  for text in texts {
    parsed = shift.parse(text.text())
      else fail Failure.bad_option("--shift has to be CLOCK=TIME, such as web8=-90s")
    if shifts.put(parsed.clock, parsed.amount) is not none {
      fail Failure.bad_option("--shift was given twice for the clock {parsed.clock}")
    }
  }

  shifts
}

// Only regular files count, since two streams may well share a terminal or /dev/null.
fn is_one_file(first: io.Stat?, second: io.Stat?) -> Bool {
  first is some(a) and second is some(b) and a.kind is :file and a.is_same_file(b)
}

// An output would spoil the log's file. In the log's pipe it would be read back, and would keep the
// log from ending.
fn is_log(output: io.Stat?, log: io.Stat?) -> Bool {
  output is some(a) and log is some(b) and a.kind is :file | :pipe and a.is_same_file(b)
}

// Whether the log comes from another program. A socket is as good as a pipe for that.
fn is_piped(log: io.Stat?) -> Bool { not (log?.kind == :file or log?.kind == :char_device) }

// Opens the log, unless two of the run's streams are one file, where one would spoil the other.
// Also returns whether it's piped in.
fn open_log(path: Path?, late_path: Path) -> (io.Reader, Bool) {
  log_path: Path = path else "/dev/stdin"
  log = io.stat(log_path)
  if log?.kind == :folder { fail io.error(log_path, :is_folder) }
  if is_log(io.stat("/dev/stderr"), log) { fail Failure.stderr_is_log }
  late = io.stat(late_path)
  sessions = io.stat("/dev/stdout")
  if is_log(late, log) { fail Failure.bad_option("--late is the log itself") }
  if is_log(sessions, log) { fail Failure.bad_option("standard output is the log itself") }
  if is_one_file(late, sessions) {
    fail Failure.bad_option("--late is where the sessions are going")
  }

  (io.reader_or_stdin(path), is_piped(log))
}

fn check_not_late_path(skipped: Path, late: Path) {
  is_late = match io.stat(skipped) {
    some(existing) => is_one_file(existing, io.stat(late))
    none => io.is_within(skipped, late) and io.is_within(late, skipped)  // Both would create it.
  }

  if is_late {
    fail Failure.bad_option("--skipped and --late are the same file")
  }
}

fn path_refused(heading: Str, problem: Str) -> Failure {
  :bad_option("{heading}: {problem}, so remove it or choose another")
}

// Refuses a --skipped file that holds something to keep, or is another of the run's streams.
fn check_skipped_path(path: Path, log_path: Path?, late_path: Path) {
  // A regular file has to be standard error's, or empty, or an earlier file of skipped lines when
  // the log is a file or a device.
  claim if succeeds {
    (any io.stat(seen) returned stat { seen.bytes == path.bytes and stat?.kind != :file })
      or was_seen_to_be_stderr(path)
      or was_seen_to_be_empty(path)
      or (was_seen_to_be_replaceable(path, :skipped) and was_seen_not_to_be_piped(log_path))
  }

  claim never uses files except [files.read]

  check_not_late_path(path, late_path)
  skipped = io.stat(path) else return
  log = io.stat(log_path else "/dev/stdin")
  if is_log(skipped, log) { fail Failure.bad_option("--skipped is the log itself") }
  if is_one_file(skipped, io.stat("/dev/stdout")) {
    fail Failure.bad_option("--skipped is where the sessions are going")
  }

  if skipped.kind is not :file or is_one_file(skipped, io.stat("/dev/stderr")) { return }
  heading = if is_piped(log) { "--skipped may be the log that's piped in" } else { "--skipped" }
  name = json.quote(path.display())
  {
    if not is_replaceable(path, :skipped) {
      fail path_refused(heading, "{name} isn't a file of skipped lines")
    }

    // There's no telling which file is behind a pipe, and it may be this one, being repaired.
    if is_piped(log) and not is_empty_file(path) {
      fail path_refused(heading, "{name} has an earlier run's skipped lines")
    }
  } catch io.Error(e) {
    fail path_refused(heading, "can't read {e}")
  }
}

spec fn was_seen_to_be_stderr(path: Path) -> Bool {
  any io.stat(seen) returned some(file) {
    seen.bytes == path.bytes and any io.stat(other) returned some(stderr) {
      other.bytes == "/dev/stderr".bytes and file.is_same_file(stderr)
    }
  }
}

spec fn was_seen_not_to_be_piped(log_path: Path?) -> Bool {
  any io.stat(seen) returned stat {
    seen.bytes == (if log_path is some(named) { named.bytes } else { "/dev/stdin".bytes })
      and (stat?.kind == :file or stat?.kind == :char_device)
  }
}

spec fn was_seen_to_be_empty(path: Path) -> Bool {
  every contents: List<u8> {
    if io.holds(path.display(), contents) { contents.is_empty() }
  }
}

// Whether what has been read of a file shows that it's empty or an earlier file of that kind.
spec fn was_seen_to_be_replaceable(path: Path, kind: RecordKind) -> Bool {
  every contents: List<u8> {
    if io.holds(path.display(), contents) {
      contents.is_empty()
        or own_records.starts_earlier_file(kind, contents[..contents.find_or_end('\n')])
    }
  }
}

fn is_empty_file(path: Path) -> Bool {
  claim if succeeds and result { was_seen_to_be_empty(path) }
  claim never uses files except [files.read]

  var file = io.reader(path)
  file.fill(1) == 0
}

// Whether a regular file is empty or an earlier file of that kind.
fn is_replaceable(path: Path, kind: RecordKind) -> Bool {
  claim if succeeds and result { was_seen_to_be_replaceable(path, kind) }
  claim never uses files except [files.read]

  var file = io.reader(path), searched = 0
  if file.fill(4096) == 0 { return true }

  // Some other kind of file may be one huge line, which needn't be read.
  if not own_records.may_start_earlier_file(kind, file.buffered()) { return false }
  while not file.buffered()[searched..].has('\n') {
    invariant file.name == path.display() and file.end == system.no_limit and file.position() == 0
    invariant every contents: List<u8> {
      if io.holds(path.display(), contents) { file.buffered().is_prefix_of(contents) }
    }

    searched = file.buffered().size
    if searched > json.max_size { return false }  // It's too long to parse.
    if file.fill(searched + 1) == searched { break }
  }

  own_records.starts_earlier_file(kind, file.buffered().cut('\n').0)
}

// Fails if the --skipped file couldn't be created, but doesn't empty it. A pipe or a device isn't
// tried, since its reader would see it close.
fn try_skipped_path(path: Path) {
  claim never uses files except [files.read, io.open_to_write]

  existing = io.stat(path)
  if existing is some(stat) and stat.kind is not :file | :folder { return }
  if is_one_file(existing, io.stat("/dev/stderr")) { return }
  _ = io.open_to_write(path, durable: false)
}

// If standard error goes to the report's file, the report is written through it too. Opened twice,
// the file would have a position for each, and the messages would land on top of the records.
fn create_late_report(path: Path, skipped_path: Path?) -> io.File {
  claim before file_changes.create(created) {
    created.bytes == path.bytes or created.bytes == "/dev/stderr".bytes
  }

  // No regular file is emptied that has anything in it but an earlier report.
  claim before file_changes.create(created) {
    created.bytes == "/dev/stderr".bytes
      or (any io.stat(seen) returned stat { seen.bytes == path.bytes and stat?.kind != :file })
      or was_seen_to_be_replaceable(path, :late)
  }

  claim file_changes.create.calls.size <= 1
  claim never uses files except [files.read, file_changes.create, try_skipped_path]

  existing = io.stat(path)
  if is_one_file(existing, io.stat("/dev/stderr")) { return file_changes.create("/dev/stderr") }
  if existing?.kind == :file {
    may_replace = is_replaceable(path, :late) catch e {
      fail path_refused("--late", "can't read {e}")
    }

    if not may_replace {
      fail path_refused("--late", "{json.quote(path.display())} isn't an earlier report")
    }

    // A mistyped --skipped mustn't cost the last run's report.
    if skipped_path is some(other) {
      try_skipped_path(other) catch e { fail skipped_file_failure(e) }
    }
  }

  file_changes.create(path)
}

// Like the late report, it's written through standard error if that goes to the same file.
fn create_skipped_file(path: Path, late_path: Path) -> io.File {
  claim if succeeds {
    any file_changes.create(_) returned file { identical(file, result) }
  }

  claim before file_changes.create(created) {
    created.bytes == path.bytes or created.bytes == "/dev/stderr".bytes
  }

  // A link to a missing file shows that it's the late report only now that that exists.
  check_not_late_path(path, late_path)
  is_shared = is_one_file(io.stat(path), io.stat("/dev/stderr"))
  file_changes.create(if is_shared { "/dev/stderr" } else { path })
}

// Returns 1 if any line was skipped, and otherwise 0.
fn sessionize(options: Options) -> u8 {
  // The log is grouped once, and the tool doesn't succeed or end by a signal until that's done.
  claim group_log.calls.size <= 1
  claim before group_log(given, _, _, _, _) { given == options }
  claim before Signals.exit_with_signal(_) { group_log returned _ }
  claim if succeeds { group_log returned _ and io.File.close returned _ }
  claim if succeeds {
    io.File.close never failed
      and io.File.close.calls.size == if options.skipped is none { 1 } else { 2 }
  }

  claim if succeeds {
    result == if LogFormat.read failed NotEvent(_) { 1 } else { 0 }
  }

  // The log is taken to be piped unless it was seen to be a file or a device.
  claim before group_log(_, used, _, _, _) {
    used.is_piped or was_seen_not_to_be_piped(options.log?.path())
  }

  // With --skipped, the run has the file that it names.
  claim before group_log(_, _, _, _, kept) {
    match kept {
      some(file) => any create_skipped_file(path, _) returned created {
        identical(created, file)
          and options.skipped is some(named)
          and named.path().bytes == path.bytes
      }
      none => options.skipped is none
    }
  }

  // No file is changed but the late report and --skipped, and not until neither is the log.
  claim before create_late_report(path, _) { open_log(options.log?.path(), path) returned _ }
  claim before create_late_report(path, skipped) {
    if skipped is some(other) {
      check_skipped_path(other, options.log?.path(), path) returned _
    } else {
      options.skipped is none
    }
  }

  claim before create_skipped_file(path, late) {
    check_skipped_path(path, options.log?.path(), late) returned _
  }

  claim never uses files except [
    files.read,
    create_late_report,
    create_skipped_file,
    io.File.add,
    io.File.close,
  ]

  var format = LogFormat {
    user_field: options.user_field,
    time_field: options.time_field,
    clock_field: options.clock_field,
    shifts: parse_shifts(options.shifts),
    epoch_unit: options.epoch_unit,
    start: parse_condition("--start", options.start),
    end: parse_condition("--end", options.end),
  }

  // This comes first, so that a mistyped log doesn't cost the last run's report.
  var (log, is_log_piped) = open_log(options.log?.path(), options.late.path()) catch io.Error(e) {
    fail Failure.read_failed("{e}")
  }

  format.is_piped = is_log_piped
  skipped_path = options.skipped?.path()
  if skipped_path is some(path) {
    check_skipped_path(path, options.log?.path(), options.late.path()) catch io.Error(e) {
      fail skipped_file_failure(e)
    }
  }

  late_report = create_late_report(options.late.path(), skipped_path) catch io.Error(e) {
    fail late_report_failure(e)
  }

  var skipped_file: io.File? = none
  if skipped_path is some(path) {
    skipped_file = create_skipped_file(path, options.late.path()) catch io.Error(e) {
      fail skipped_file_failure(e)
    }
  }

  // A failure is carried out as a value, since a signal would otherwise replace its exit code.
  var skipped_count = 0
  (failure, signal) = sockets.until_signal([:int, :term, :hup], forever, () => {
    skipped_count = group_log(options, format, edit log, late_report, skipped_file) catch e {
      return some(e)
    }

    none
  })

  if failure is some(e) { fail e }
  late_report.close() catch e { fail late_report_failure(e) }
  if take skipped_file is some(file) {
    file.close() catch e { fail skipped_file_failure(e) }
  }

  if signal is some(received) { Signals.exit_with_signal(received) }
  if skipped_count > 0 { 1 } else { 0 }
}

fn main() -> u8 {
  options = cli.read<Options>("sessionize") catch e { return cli.report(e) }
  sessionize(options) catch failure { messages.report_failure(failure) }
}
