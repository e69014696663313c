#!/bin/sh
# Tests the output and exit codes of the built program, $PROGRAM. It runs in an empty folder.
set -eu

# Runs a command, saves what it prints in the files out and err, and checks its exit code.
expect_exit() {
  expected_code=$1
  shift
  code=0
  "$@" > out 2> err || code=$?
  if [ "$code" != "$expected_code" ]; then
    echo "$*: expected exit code $expected_code, but got $code: $(cat err)"
    exit 1
  fi
}

expect_text() {
  grep -qF -- "$2" "$1" || { echo "expected '$2' in $1, but got: $(cat "$1")"; exit 1; }
}

echo '2026-03-02 awake 08:30, asleep 12:30, woke 14:00, until 17:00' > daycare
expect_exit 0 "$PROGRAM" --text daycare
expect_text out '2026-03-02    1h30    15h30'

expect_exit 0 "$PROGRAM" daycare --title 'Robin <& co>' -o chart.svg
python3 -c 'import xml.dom.minidom; xml.dom.minidom.parse("chart.svg")'

expect_exit 2 "$PROGRAM" missing
expect_text err 'no such file or folder'

expect_exit 0 "$PROGRAM" --help
expect_text out usage

# Notes are kept by whatever name they're reached.
echo '2026-03-02 asleep 19:30, woke 06:30' > dad
cp dad dad.copy
ln -s dad soft
ln -s soft softer
ln dad hard
for name in dad soft softer hard; do
  expect_exit 2 "$PROGRAM" daycare -o $name
  expect_text err $name
  cmp $name dad.copy
done

# A link to a chart, or to nothing yet, is followed.
ln -s chart.svg to_chart
ln -s new to_nothing
"$PROGRAM" daycare --text > expected
for name in to_chart to_nothing; do
  expect_exit 0 "$PROGRAM" daycare --text -o $name
  cmp "$(readlink $name)" expected
done

# Devices and pipes are written without being read.
expect_exit 0 "$PROGRAM" daycare -o /dev/null
mkfifo pipe
timeout 60 cat pipe > piped &
expect_exit 0 "$PROGRAM" daycare --text -o pipe
wait
cmp piped expected

# So are the standard streams, even when the shell adds them to a file.
for stream in /dev/stdout /dev/stderr /dev/fd/1 /dev/fd/2; do
  cp dad log
  "$PROGRAM" daycare --text -o $stream >> log 2>&1
  cat dad expected | cmp - log
done
