// Opens a run's files, and decides which files --late and --skipped may replace.
//
// Both go through the same steps: `check_apart` from the run's other streams, `check_contents`, and
// then `Target.create`. Neither is created until both have been checked.
import file_changes
import io
import json
import system
import ./messages { Failure }
import ./own_records { RecordKind }

// With no path, the log is standard input.
pub data Paths { log: Path?, late: Path, skipped: Path? }

pub data RunFiles { log: Log, late_report: Output, skipped_file: Output? }

pub type Log { pub readonly reader: io.Reader, pub readonly is_piped: Bool }

// package.stet lets no other module use a file, so the run reads and writes through these types.
pub fn Log.read_line(edit self) -> List<u8>? { @reader.read_line() }

// The late report, or the file of skipped lines.
pub type Output { kind: RecordKind, pub readonly file: io.File }

pub fn Output.add(self, record: Str) {
  @file.add(record) catch e { fail write_failure(@kind, e) }
}

pub fn Output.close(take self) {
  Output { kind, file } = take self
  file.close() catch e { fail write_failure(kind, e) }
}

fn write_failure(kind: RecordKind, e: io.Error) -> Failure {
  match kind {
    :late => :write_failed("can't write the late report: {e}")
    :skipped => :write_failed("can't write the skipped lines: {e}")
  }
}

// If a command has several mistakes, the order of these checks decides which one is reported.
pub fn open(paths: Paths) -> RunFiles {
  // No file is emptied or created until neither output is another of the run's streams.
  claim before file_changes.create(_) { were_checked(paths) }
  claim before io.open_to_write(_, _) { were_checked(paths) }
  claim never uses files except [files.read, Target.try_to_create, Target.create]

  // No regular file is emptied that has anything in it to keep, whether or not the log is piped.
  claim before file_changes.create(created) {
    created.bytes == "/dev/stderr".bytes
      or (created.bytes == paths.late.bytes and has_nothing_to_keep(:late, paths.late, true))
      or (paths.skipped is some(path)
        and created.bytes == path.bytes
        and has_nothing_to_keep(:skipped, path, not was_seen_not_to_be_piped(paths.log)))
  }

  claim file_changes.create.calls.size <= if paths.skipped is none { 1 } else { 2 }

  // The run gets the files that were named.
  claim if succeeds { was_created(result.late_report, paths.late) }
  claim if succeeds {
    match result.skipped_file {
      some(output) => paths.skipped is some(path) and was_created(output, path)
      none => paths.skipped is none
    }
  }

  claim if succeeds { result.log.is_piped or was_seen_not_to_be_piped(paths.log) }

  (log, log_stat) = {
    stat = stat_log(paths.log)

    // Opening a named pipe waits for a writer, so this comes first.
    check_streams(paths.late, stat)
    (Log { reader: io.reader_or_stdin(paths.log), is_piped: is_piped(stat) }, stat)
  } catch io.Error(e) {
    fail Failure.read_failed("{e}")
  }

  var skipped: Target? = none
  if paths.skipped is some(path) {
    check_not_late(path, paths.late)
    check_apart(:skipped, path, log_stat) catch io.Error(e) { fail write_failure(:skipped, e) }
    skipped = check_contents(:skipped, path, log.is_piped)
  }

  late = check_contents(:late, paths.late, log.is_piped)

  // A mistyped --skipped mustn't cost the last run's report.
  if late.found is :file and skipped is some(target) { target.try_to_create() }
  late_report = late.create()
  target = skipped else return RunFiles { log, late_report, skipped_file: none }

  // A link to a missing file shows that it's the late report only now that that exists.
  check_not_late(target.path, paths.late)
  RunFiles { log, late_report, skipped_file: target.create() }
}

fn stat_log(path: Path?) -> io.Stat? {
  log_path: Path = path else "/dev/stdin"
  stat = io.stat(log_path)
  if stat?.kind == :folder { fail io.error(log_path, :is_folder) }
  stat
}

// ## Keeping the streams apart

// Checks the outputs that every run has: standard error, the late report and standard output.
fn check_streams(late: Path, log: io.Stat?) {
  if is_log(io.stat("/dev/stderr"), log) { fail Failure.stderr_is_log }
  check_apart(:late, late, log)
  if is_log(io.stat("/dev/stdout"), log) {
    fail Failure.bad_option("standard output is the log itself")
  }
}

// Refuses an output that's the log, or the file that the sessions go to.
fn check_apart(kind: RecordKind, path: Path, log: io.Stat?) {
  output = io.stat(path)
  if is_log(output, log) { fail Failure.bad_option("--{kind.name} is the log itself") }
  if is_one_file(output, io.stat("/dev/stdout")) {
    fail Failure.bad_option("--{kind.name} is where the sessions are going")
  }
}

fn check_not_late(skipped: Path, late: Path) {
  is_late = is_one_path(skipped, late) catch e { fail write_failure(:skipped, e) }
  if is_late {
    fail Failure.bad_option("--skipped and --late are the same file")
  }
}

// Whether both lead to one regular file, or would create the same one.
fn is_one_path(first: Path, second: Path) -> Bool {
  match io.stat(first) {
    some(existing) => is_one_file(existing, io.stat(second))
    none => io.is_within(first, second) and io.is_within(second, first)
  }
}

// Only regular files count, since two streams may well share a terminal or /dev/null.
fn is_one_file(first: io.Stat?, second: io.Stat?) -> Bool {
  first is some(a) and second is some(b) and a.kind is :file and a.is_same_file(b)
}

// An output would spoil the log's file. In the log's pipe it would be read back, and would keep the
// log from ending.
fn is_log(output: io.Stat?, log: io.Stat?) -> Bool {
  output is some(a) and log is some(b) and a.kind is :file | :pipe and a.is_same_file(b)
}

// Whether the log comes from another program. A socket is as good as a pipe for that.
fn is_piped(log: io.Stat?) -> Bool { not (log?.kind == :file or log?.kind == :char_device) }

// ## What may be replaced

// What's at an output's path.
type Found =
  | nothing
  | file         // A regular file, which creating the output would empty.
  | stderr_file  // The regular file that standard error goes to, which the shell has opened.
  | folder
  | stream  // A pipe, a device or a socket.

fn look_at(path: Path) -> Found {
  stat = io.stat(path) else return :nothing
  if is_one_file(stat, io.stat("/dev/stderr")) { return :stderr_file }
  match stat.kind {
    :file => :file
    :folder => :folder
    else => :stream
  }
}

// An output's path, once it's known to have nothing to keep.
type Target { kind: RecordKind, path: Path, found: Found }

// Refuses a regular file unless it's empty, or an earlier run's file of the same kind.
fn check_contents(kind: RecordKind, path: Path, is_log_piped: Bool) -> Target {
  claim if succeeds { result.kind == kind and result.path.bytes == path.bytes }
  claim if succeeds {
    if result.found is :stderr_file {
      was_seen_to_be_stderr(path)
    } else {
      has_nothing_to_keep(kind, path, is_log_piped)
    }
  }

  claim never uses files except [files.read]

  found = look_at(path) catch e { fail write_failure(kind, e) }
  if found is not :file { return Target { kind, path, found } }

  // There's no telling which file is behind a pipe, and it may be skipped lines being repaired.
  may_be_log = kind is :skipped and is_log_piped
  heading = "--{kind.name}{if may_be_log { " may be the log that's piped in" } else { "" }}"
  name = json.quote(path.display())
  {
    if not is_replaceable(path, kind) { fail refusal(heading, "{name} isn't {earlier_file(kind)}") }
    if may_be_log and not is_empty_file(path) {
      fail refusal(heading, "{name} has an earlier run's skipped lines")
    }
  } catch io.Error(e) {
    fail refusal(heading, "can't read {e}")
  }

  Target { kind, path, found }
}

table earlier_file(kind: RecordKind) -> Str {
  :late    => "an earlier report"
  :skipped => "a file of skipped lines"
}

fn refusal(heading: Str, problem: Str) -> Failure {
  :bad_option("{heading}: {problem}, so remove it or choose another")
}

fn is_empty_file(path: Path) -> Bool {
  claim if succeeds and result { was_seen_to_be_empty(path) }
  claim never uses files except [files.read]

  var file = io.reader(path)
  file.fill(1) == 0
}

// Whether a regular file is empty or an earlier file of that kind.
fn is_replaceable(path: Path, kind: RecordKind) -> Bool {
  claim if succeeds and result { was_seen_to_be_replaceable(path, kind) }
  claim never uses files except [files.read]

  var file = io.reader(path), searched = 0
  if file.fill(4096) == 0 { return true }

  // Some other kind of file may be one huge line, which needn't be read.
  if not own_records.may_start_earlier_file(kind, file.buffered()) { return false }
  while not file.buffered()[searched..].has('\n') {
    invariant file.name == path.display() and file.end == system.no_limit and file.position() == 0
    invariant every contents: List<u8> {
      if io.holds(path.display(), contents) { file.buffered().is_prefix_of(contents) }
    }

    searched = file.buffered().size
    if searched > json.max_size { return false }  // It's too long to parse.
    if file.fill(searched + 1) == searched { break }
  }

  own_records.starts_earlier_file(kind, file.buffered().cut('\n').0)
}

// Fails if the file couldn't be created, but doesn't empty it. A stream isn't tried, since its
// reader would see it close.
fn Target.try_to_create(self) {
  claim never uses files except [io.open_to_write]

  if @found is :stream | :stderr_file { return }
  _ = io.open_to_write(@path, durable: false) catch e { fail write_failure(@kind, e) }
}

// Standard error's file is written through standard error. Opened twice, it would have a position
// for each, and the messages would land on top of the records.
fn Target.create(self) -> Output {
  claim never uses files except [file_changes.create]

  path: Path = if @found is :stderr_file { "/dev/stderr" } else { @path }
  file = file_changes.create(path) catch e { fail write_failure(@kind, e) }
  Output { kind: @kind, file }
}

// ## Terms for claims

spec fn were_checked(paths: Paths) -> Bool {
  (any stat_log(path: looked_at) returned log {
    looked_at == paths.log
      and check_streams(paths.late, log) returned _
      and if paths.skipped is some(path) {
        check_apart(:skipped, path, log) returned _
          and check_not_late(path, paths.late) returned _
          and check_contents(:skipped, path, _) returned _
      }
  })
    and io.reader_or_stdin(paths.log) returned _
    and check_contents(:late, paths.late, _) returned _
}

// The output is the file that was created at this path, or standard error.
pub spec fn was_created(output: Output, path: Path) -> Bool {
  any file_changes.create(created) returned file {
    identical(file, output.file)
      and (created.bytes == path.bytes or created.bytes == "/dev/stderr".bytes)
  }
}

// It's no regular file, or it's empty, or it's an earlier file. Skipped lines don't count as one if
// the log is piped in.
spec fn has_nothing_to_keep(kind: RecordKind, path: Path, is_log_piped: Bool) -> Bool {
  (any io.stat(seen) returned stat { seen.bytes == path.bytes and stat?.kind != :file })
    or was_seen_to_be_empty(path)
    or (was_seen_to_be_replaceable(path, kind) and (kind is :late or not is_log_piped))
}

spec fn was_seen_to_be_stderr(path: Path) -> Bool {
  any io.stat(seen) returned some(file) {
    seen.bytes == path.bytes and any io.stat(other) returned some(stderr) {
      other.bytes == "/dev/stderr".bytes and file.is_same_file(stderr)
    }
  }
}

pub spec fn was_seen_not_to_be_piped(log_path: Path?) -> Bool {
  any io.stat(seen) returned stat {
    seen.bytes == (if log_path is some(named) { named.bytes } else { "/dev/stdin".bytes })
      and (stat?.kind == :file or stat?.kind == :char_device)
  }
}

spec fn was_seen_to_be_empty(path: Path) -> Bool {
  every contents: List<u8> {
    if io.holds(path.display(), contents) { contents.is_empty() }
  }
}

// Whether what has been read of a file shows that it's empty or an earlier file of that kind.
spec fn was_seen_to_be_replaceable(path: Path, kind: RecordKind) -> Bool {
  every contents: List<u8> {
    if io.holds(path.display(), contents) {
      contents.is_empty()
        or own_records.starts_earlier_file(kind, contents[..contents.find_or_end('\n')])
    }
  }
}
