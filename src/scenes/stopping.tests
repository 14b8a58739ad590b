// Runs that a signal or a failed write ends early.
import unix
import server/scenarios { becomes_true, read_file, run_command, start_command }
import ../main { with_tool }
import ./helpers {
  ann_session, bob_session, delayed, keeping, late_record, left_open, lines, login, logout,
  no_user_record, record_of, sample_log, stray, too_late, usual,
}

// ## Signals

test "a signal ends the log, and what was read is still written" with scenarios {
  with_tool(() => {
    process = start_command(usual)
    process.type_text(sample_log())
    expect becomes_true(1s, () => process.stdout() == ann_session())
    (signal, exit_code) = each((unix.SignalKind.int, 130), (:term, 143), (:hup, 129))
    process.signal(signal)
    expect process.wait_for_exit(1s) == exit_code
    expect not process.stderr().contains("cut short")
    expect process.stdout() == ann_session() + bob_session()
    expect read_file("late") == late_record()
  })
}

test "on a live stream, sessions wait for the quorum, and a signal writes the rest" with scenarios {
  with_tool(() => {
    ahead = `{"time":9000,"user":"ann"}`
    process = start_command("{usual} --quorum 2")
    process.type_text(lines([login, logout, delayed, ahead]))
    scenarios.wait(1s)
    expect process.stdout() == ""
    process.type_text(lines([stray]))
    expect becomes_true(1s, () => process.stdout() == ann_session())
    process.signal(:term)
    expect process.wait_for_exit(1s) == 143
    expect process.stdout()
      == ann_session() + bob_session() + record_of("ann", 9000, 9000, left_open, [ahead])
  })
}

// What the last run left in its two files, which are removed so that the next starts afresh.
fn take_files() -> List<Text?> {
  ["late", "skipped"].map(name => {
    contents = read_file(name)
    scenarios.remove_file(name)
    contents
  })
}

test "wherever a signal cuts the log, each whole line before it is written or kept" with scenarios {
  with_tool(() => {
    (options, log) = each(
      (usual, lines([login, "oops", too_late, logout, too_late])),
      (keeping, lines(["\{\"time\":11}\r", "oops", `{"time":12}`])),
    )

    mark = each("", "\u{feff}")
    for size in 0..=log.size {
      received = log[..size]
      whole_size = if received.trim().ends_with("}") {
        size
      } else {
        (received.find_last('\n') else -1) + 1
      }

      expected = run_command(options, input: mark + log[..whole_size])
      expected_files = take_files()

      process = start_command(options)
      process.type_text(mark + received)
      scenarios.wait(100ms)
      process.signal(:term)
      expect process.wait_for_exit(1s) == 143
      expect (received, process.stdout(), process.stderr(), take_files())
        == (received, expected.stdout, expected.stderr, expected_files)
    }
  })
}

// ## Failed writes

test "a reader that goes away ends the tool quietly" with scenarios {
  with_tool(() => {
    process = start_command("{usual} log")
    process.close_output()
    expect process.wait_for_exit(1m) == 141
    expect not process.stderr().contains("incomplete")
  })
}

test "a signal doesn't hide that output was lost" with scenarios {
  with_tool(() => {
    process = start_command(usual)
    process.type_text(sample_log())
    expect becomes_true(1s, () => process.stdout() == ann_session())
    process.close_output()
    process.signal(:term)
    expect process.wait_for_exit(1s) == 141
  })
}

test "a record that can't be written stops the tool" with scenarios {
  with_tool(() => {
    process = start_command(keeping)
    process.type_text(lines([login, `{"time":11}`]))
    expect becomes_true(1s, () => read_file("skipped") == lines([no_user_record]))
    scenarios.main_host().edit_disk(disk => { disk.free_bytes = 0 })
    process.type_text(lines(["oops", logout, stray]))
    expect process.wait_for_exit(1s) == 3 and process.stdout() == ""
    expect process.stderr() == lines([
      `sessionize: line 2 was skipped: it has no "user"`,
      "sessionize: line 3 was skipped: it isn't JSON in UTF-8",
      `sessionize: can't write the skipped lines: "skipped": the disk is full`,
    ])
  })
}
