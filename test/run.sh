#!/bin/sh
# Tests the built program, $PROGRAM, on real files, pipes and devices. It runs in an empty folder.
set -eu

sessionize() {
  "$PROGRAM" --start 'event = "login"' --end 'event = "logout"' --idle 1m --skew 5s "$@"
}

# Runs a command, saves its standard error in the file err, and checks its exit code.
expect_exit() {
  expected_code=$1
  shift
  code=0
  "$@" 2> err || code=$?
  if [ "$code" != "$expected_code" ]; then
    echo "$*: expected exit code $expected_code, but got $code: $(cat err)" >&2
    exit 1
  fi
}

expect_text() {
  grep -qF -- "$2" "$1" || { echo "expected '$2' in $1, but got: $(cat "$1")" >&2; exit 1; }
}

# It has a byte-order mark, a CR LF, and no newline at the end.
printf '\357\273\277{"time":10,"user":"ann","event":"login"}\r\n' > log
printf '{"time":20,"user":"ann","event":"logout"}\n{"time":1,"user":"bob"}' >> log

expect_exit 0 sessionize --late late log > sessions
expect_text sessions '"duration_seconds":10,"start_reason":"start_condition","end_reason":"end_condition"'
expect_text late '"behind_seconds":19,"behind_line":2,"event":{"time":1,"user":"bob"}'

cat log | expect_exit 0 sessionize --late /dev/stderr > piped
diff sessions piped
expect_text err '"behind_line":2'

expect_exit 0 sessionize --late /dev/null log > /dev/null

# No output may be the log, under any name, and the two outputs may not share a file.
cp log original
ln log hard_link
ln -s log soft_link
expect_exit 2 sessionize --late hard_link log
expect_exit 2 sessionize --late soft_link log
expect_exit 2 sessionize --late log < log
expect_text err '--late is the log itself'
{ read -r _header; expect_exit 2 sessionize --late log; } < log
expect_exit 2 sessionize --late late log >> log
expect_text err 'standard output is the log itself'
cmp log original
expect_exit 2 sessionize --late both log > both
expect_text err '--late is where the sessions are going'

# Messages on standard error don't land on top of a late event, or of the log.
expect_exit 0 sessionize --late err log > /dev/null
expect_text err '{"line":3,"user":"bob",'
sessionize --late late log > /dev/null 2<> log || true
cmp log original

expect_exit 0 sessionize --late late < log > redirected
diff sessions redirected

# A log is never taken for a report, whether it's behind a pipe, a link or a descriptor.
cat log | expect_exit 2 sessionize --late log
expect_text err '"log" isn'\''t an earlier report, so remove it or choose another'
expect_exit 2 sessionize --late soft_link original
expect_exit 2 sessionize --late /dev/fd/3 original 3>> log
cmp log original

# What isn't a regular file isn't looked into, and nor is standard error's file.
mkfifo pipe
timeout 10 cat pipe > from_pipe &
expect_exit 0 sessionize --late pipe log > /dev/null
wait
cmp late from_pipe
expect_exit 0 sessionize --late /dev/fd/3 log > /dev/null 3> from_descriptor
cmp late from_descriptor
echo 'from another program' > messages
sessionize --late messages log > /dev/null 2>> messages
expect_text messages 'from another program'
expect_text messages '"behind_line":2'

# A report that begins with a message is replaced by the next run.
{ echo oops; cat original; } | expect_exit 1 sessionize --late err > /dev/null
mv err shared
expect_exit 0 sessionize --late shared log > /dev/null
cmp late shared

# A folder that's given as the log doesn't cost the last run's report.
mkdir folder
expect_exit 2 sessionize --late late folder
expect_text late '"behind_line":2'

# The skipped lines never replace the log, under any name or behind a pipe.
expect_exit 2 sessionize --late late --skipped hard_link log
expect_exit 2 sessionize --late late --skipped log < log
expect_text err '--skipped is the log itself'
cat log | expect_exit 2 sessionize --late late --skipped soft_link
expect_text err '--skipped may be the log that'\''s piped in'
cmp log original
echo oops | expect_exit 2 sessionize --late late --skipped /dev/stdin
expect_text err '--skipped is the log itself'

# Any other file is refused too, and an earlier one is replaced only if there's no pipe.
echo 'some notes' > skipped
expect_exit 2 sessionize --late late --skipped skipped < /dev/null
expect_text skipped 'some notes'
echo '{"line":1,"reason":"","text":"oops"}' > skipped
cat log | expect_exit 2 sessionize --late late --skipped skipped
cat log | expect_exit 2 sessionize --late late --skipped skipped /dev/fd/3 3<&0 < /dev/null
expect_text skipped '"text":"oops"'
expect_exit 0 sessionize --late late --skipped skipped < log > /dev/null
cmp skipped /dev/null

# They can go to a pipe, a descriptor or a device too.
echo oops > damaged
expect_exit 1 sessionize --late late --skipped skipped damaged
expect_text skipped '"text":"oops"'
timeout 10 cat pipe > from_pipe &
expect_exit 1 sessionize --late late --skipped pipe damaged
wait
cmp skipped from_pipe
expect_exit 1 sessionize --late late --skipped /dev/fd/3 damaged 3> from_descriptor
cmp skipped from_descriptor
expect_exit 0 sessionize --late /dev/null --skipped /dev/null < /dev/null
cat damaged | sessionize --late late --skipped messages 2>> messages || true
expect_text messages 'from another program'
expect_text messages '"text":"oops"'

if [ -e /dev/full ]; then
  expect_exit 3 sessionize --late late --skipped /dev/full damaged
  expect_text err "can't write the skipped lines"
  expect_exit 3 sessionize --late late log > /dev/full
  expect_text err 'the sessions are incomplete'
  expect_exit 3 sessionize --late /dev/full log > /dev/null
  expect_text err "can't write the late report"
fi
