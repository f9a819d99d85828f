#!/bin/sh
# Tries the built program, $PROGRAM, with real files and processes. It runs in an empty folder.
set -eu

fail() { echo "$*"; exit 1; }

# Runs a shell line under the keeper, with any options, and checks the exit code and the verdict.
check() {
  expected=$1 verdict=$2 line=$3 code=0
  shift 3
  "$PROGRAM" run notes "$@" -- sh -c "$line" > out 2> err || code=$?
  [ "$code" = "$expected" ] || fail "$line: expected exit code $expected, got $code: $(cat err)"
  expect_verdict "$verdict"
}

expect_verdict() {
  "$PROGRAM" report notes > report
  grep -qxF "Not counted until the next start: $1" report || fail "expected $1 in $(cat report)"
}

expect_text() { grep -qF -- "$2" "$1" || fail "expected '$2' in $(cat "$1")"; }

# Checks the notes of the latest run, which are given one to a word.
expect_notes() {
  "$PROGRAM" report notes | sed -n '/^Not counted/,$s/^ *[0-9.]*s  //p' > noted
  printf '%s\n' "$@" | diff - noted || fail "the notes differ"
}

wait_for_note() {
  for _ in $(seq 300); do
    "$PROGRAM" report notes | sed -n '/^Not counted/,$p' | grep -qF -- "$1" && return
    sleep 0.1
  done
  fail "the note '$1' never came"
}

# Signals a keeper once its program has made the note, and checks the exit code.
signal_keeper() {
  "$PROGRAM" run notes -- sh -c "$4" &
  keeper=$!
  wait_for_note "$3"
  expect_verdict "still running"
  kill -s "$1" "$keeper"
  code=0
  wait "$keeper" || code=$?
  [ "$code" = "$2" ] || fail "SIG$1: expected exit code $2, but got $code"
}

# Each subject begins with an empty file, so that there's room for its groups.
new_file() { rm -f notes; "$PROGRAM" init notes > /dev/null; }

is_running() { grep -qs '^State:.[^Z]' "/proc/$1/status"; }

ulimit -c 0

# The space is really allocated, with no holes.
new_file
[ $(($(stat -c '%b * %B' notes))) -ge "$(stat -c %s notes)" ] || fail "the file is sparse"

## Endings
new_file

# The program keeps its own streams.
echo hello | check 0 "orderly shutdown" 'cat; echo shutdown >&3'
expect_text out hello

check 139 "crashed with SIGSEGV" 'echo "begin sync phone" >&3; kill -SEGV $$'
expect_text report "unfinished: sync phone"
check 134 "crashed with SIGABRT" 'echo shutdown >&3; kill -ABRT $$'
check 137 "killed by SIGKILL" 'kill -KILL $$'
check 7 "exited with 7" 'exec 3>&-; sleep 0.2; exit 7'

# Lines that are still in the pipe when the program dies are kept, and a full pipe loses none.
check 139 "crashed with SIGSEGV" '
  echo "begin flash" >&3
  seq -f "note %04g$(printf %0196d 0)" 1000 >&3
  echo "note the last words" >&3
  kill -SEGV $$'
expect_text report "unfinished: flash"
expect_text report "971 notes not kept"
expect_text report "note the last words"

# A process that's left behind with the pipe doesn't hold the keeper up, or hold its lock.
check 0 "exited with 0" 'sleep 100 & echo $! > leftover'
check 0 "exited with 0" 'kill "$(cat leftover)"'

signal_keeper TERM 143 "note plain" 'echo "note plain" >&3; exec sleep 100'
expect_verdict "orderly shutdown"
signal_keeper TERM 1 "note failing" \
  'trap "exit 1" TERM; echo "note failing" >&3; while sleep 0.1; do :; done'
expect_verdict "exited with 1"
signal_keeper USR1 138 "note user" 'echo "note user" >&3; exec sleep 100'
expect_verdict "killed by SIGUSR1"

# The machine hasn't rebooted, so a low battery isn't to blame.
signal_keeper KILL 137 "begin gps" 'printf "battery 1\nbegin gps\n" >&3; exec sleep 100'

code=0
"$PROGRAM" run notes ./missing 2> err || code=$?
[ "$code" = 127 ] || fail "a missing program gave $code"
expect_verdict "couldn't be started"
expect_text report "1 x unknown (the keeper died, but the machine stayed up) during gps"
expect_text report "12 runs counted: 2 orderly, 3 crashed, 2 killed, 4 exited, 1 unknown"

# Input that can't be read has ended too, and the keeper says so before it goes.
code=0
mkdir folder
"$PROGRAM" record notes < folder 2> err || code=$?
[ "$code" = 125 ] || fail "unreadable input gave $code"
expect_verdict "unknown (the notes ended with no shutdown mark)"

## The grace
new_file

# A request to stop lapses, unless it's repeated. The program's own mark doesn't.
ignore='trap "" TERM; kill -TERM $PPID'
check 0 "orderly shutdown" "$ignore; sleep 2"
check 0 "orderly shutdown" "$ignore; sleep 3; $ignore; sleep 0.5" --grace 2s
check 0 "orderly shutdown" "$ignore; echo shutdown >&3; sleep 2" --grace 1s
check 143 "killed by SIGTERM" "$ignore; sleep 2; trap - TERM; kill -TERM \$\$" --grace 1s
check 0 "exited with 0" "$ignore; sleep 2; echo begin sync >&3" --grace 1s
expect_text report "asked to stop by SIGTERM"
check 0 "exited with 0" true
expect_text report "1 x exited with 0 during sync"

## The command line
new_file

# The program's arguments reach it byte for byte.
odd=$(printf '\377')
"$PROGRAM" run notes printf '<%s>' --battery x --grace 1s -- --help '' "$odd" > out
[ "$(cat out)" = "<--battery><x><--grace><1s><--><--help><><$odd>" ] || fail "it got $(cat out)"

# A version is ASCII.
code=0
"$PROGRAM" run notes --firmware "$odd" true 2> err || code=$?
[ "$code" = 2 ] || fail "a version that isn't UTF-8 gave $code"

## An ignored SIGPIPE
new_file

# systemd starts a service with SIGPIPE ignored, and its program relies on that.
(trap '' PIPE; check 0 "exited with 0" 'kill -PIPE $$; echo lived')
expect_text out lived

# It still gets its keeper's signals, and dies with it.
(
  trap '' PIPE
  signal_keeper TERM 143 "note relayed" 'echo "note relayed" >&3; exec sleep 100'
  expect_verdict "orderly shutdown"
  signal_keeper KILL 137 "note doomed" 'echo $$ > doomed; echo "note doomed" >&3; exec sleep 100'
)
for _ in $(seq 100); do is_running "$(cat doomed)" && sleep 0.1; done
! is_running "$(cat doomed)" || fail "the program outlived its keeper"

## The battery
new_file

# A power supply's folder is a link in /sys.
mkdir cell
ln -s cell supply
echo 42 > cell/capacity
echo Charging > cell/status
"$PROGRAM" run notes --battery supply true
expect_verdict "exited with 0"
expect_text report "battery: 42%, charging"
"$PROGRAM" run notes --battery=supply true --battery=missing
expect_verdict "exited with 0"
expect_text report "battery: 42%, charging"

# A row of readings gives up its own oldest, so the clues before it stay.
check 134 "crashed with SIGABRT" '
  printf "note lost the phone\nbegin sync\nnote waiting for lock\n" >&3
  yes "battery 80" | head -n 100 >&3
  kill -ABRT $$'
set --
for _ in $(seq 28); do set -- "$@" "battery 80%, discharging"; done
expect_notes "note lost the phone" "begin sync" "note waiting for lock" "$@" "ended by SIGABRT"

## Repeated lines
new_file

# A streak leaves room for the clues, and its final count comes before the ending.
check 134 "crashed with SIGABRT" '
  printf "begin sync\nnote lost the phone\n" >&3
  yes "note retry" | head -n 1234 >&3
  kill -ABRT $$'
expect_notes "begin sync" "note lost the phone" "note retry" "10 times in a row" \
  "100 times in a row" "1000 times in a row" "1234 times in a row" "ended by SIGABRT"

check 1 "exited with 1" 'echo "begin sync" >&3; yes "end sync" | head -n 3 >&3; exit 1'
expect_notes "begin sync" "end sync" "3 times in a row" "exited with 1"
expect_text report "1 x crashed with SIGABRT during sync"

signal_keeper KILL 137 "100 times" 'yes "note retry" | head -n 250 >&3; exec sleep 100'
expect_notes "note retry" "10 times in a row" "100 times in a row"

# The mark that the keeper writes isn't one of the program's lines.
signal_keeper TERM 0 "note polite" '
  trap "yes shutdown | head -n 2 >&3; exit 0" TERM
  echo "note polite" >&3
  while sleep 0.1; do :; done'
expect_notes "note polite" "asked to stop by SIGTERM" shutdown "2 times in a row" shutdown \
  "exited with 0"

check 139 "crashed with SIGSEGV" 'yes "note retry" | head -n 12345678 >&3; kill -SEGV $$'
expect_text report "12345678 times in a row"

# An endless streak seldom waits for the disk, but hides neither a signal nor the program's end.
signal_keeper TERM 143 "note endless" 'exec yes "note endless" >&3'
expect_verdict "orderly shutdown"
check 3 "exited with 3" 'yes "note left behind" >&3 & sleep 0.2; exit 3'

## Retiring
new_file

# A program can retire groups in its own keeper's file, which is the only one that's changed.
"$PROGRAM" init own > /dev/null
"$PROGRAM" run own --firmware 1.2 sh -c 'echo "begin sync" >&3; exit 1' || true
cp notes before
"$PROGRAM" run own sh -c '"$0" retire own 1' "$PROGRAM" notes > out
expect_text out "retired 1 group"
cmp notes before
"$PROGRAM" report own > report
expect_text report "Retired: 1 exited"
expect_text report "Firmware 1.2, last in run 1: 1 exited"
