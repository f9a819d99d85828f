#!/bin/sh
# Compares all that the built program, $PROGRAM, prints in a few sessions. Each has its own file.
set -u
ulimit -c 0

lastwords() { "$PROGRAM" "$@"; }
init() { lastwords init "$@" > /dev/null; }

# Prints the verdict and the notes of a file's latest run.
latest() {
  lastwords report "$1" |
    sed -n -e '/^Not counted/,$!d' -e 's/^Not counted.*start: //p' -e 's/^ *[0-9.]*s  //p'
}

wait_for_note() {
  for _ in $(seq 600); do latest "$1" | grep -q "$2" && break; sleep 0.05; done
}

rot() { printf rot | dd of="$1" bs=1 seek="$2" conv=notrunc 2> /dev/null; }

# Runs a session, and compares its output with standard input.
expect() {
  ("$1") < /dev/null > printed
  diff - printed || { echo "$1 printed something else"; exit 1; }
}

first_use() {
  lastwords init a --slots 16 --examples 8
  lastwords run a -- sh -c 'echo "battery 61" >&3; echo "begin sync phone" >&3; kill -SEGV $$'
  printf 'begin workout\nend workout\nshutdown\n' | lastwords record a
  init a 2> /dev/null
  echo "exit $?"
  lastwords report a | sed -e 's/, started.*//' -e 's/[0-9]\.[0-9]*s/T/'
}
expect first_use <<'END'
reserved 40960 bytes
exit 125
1 run counted: 1 crashed

1 x crashed with SIGSEGV during sync
  first: run 1
    unfinished: sync phone, since T
    battery: 61%, discharging, at T
          T  battery 61%, discharging
          T  begin sync phone
          T  ended by SIGSEGV

Not counted until the next start: orderly shutdown
  notes: run 2
          T  begin workout
          T  end workout
          T  shutdown
          T  end of input
END

gauges() {
  init b
  mkdir cell
  echo 42 > cell/capacity
  echo Charging > cell/status
  lastwords run b --battery cell true
  latest b
  echo Unknown > cell/status
  echo shutdown | lastwords record b --battery=cell
  latest b
  lastwords run b --battery missing echo ran 2> warned
  grep -c battery warned
  latest b
}
expect gauges <<'END'
exited with 0
battery 42%, charging
exited with 0
orderly shutdown
battery 42%, power source unknown
shutdown
end of input
ran
1
exited with 0
exited with 0
END

mark_after_a_request_to_stop() {
  init c
  mkfifo lines
  "$PROGRAM" record c --grace 3s < lines &
  keeper=$!
  exec 4> lines
  echo begin sync >&4
  wait_for_note c sync
  latest c
  lastwords run c echo ran 2> /dev/null
  echo "exit $?"
  kill -TERM "$keeper"
  wait_for_note c asked
  echo shutdown >&4
  wait "$keeper"
  echo "exit $?"
  latest c
  lastwords run c true
  lastwords report c | sed -n 1p
}
expect mark_after_a_request_to_stop <<'END'
still running
begin sync
exit 125
exit 143
orderly shutdown
begin sync
asked to stop by SIGTERM
shutdown
end of input
1 run counted: 1 orderly
END

crowded_slots() {
  init d --slots 16
  lastwords run d sh -c '{ seq -f "begin job%g" 10; seq -f "note %g" 20; } >&3; kill -SEGV $$'
  lastwords run d true
  lastwords report d | sed -n -e '/^1 x/p' -e 's/^ *warning: //p' \
    -e 's/^ *unfinished: \(.*\), since.*/\1/p' -e 's/^ *\.\.\.  //p'
}
expect crowded_slots <<END
1 x crashed with SIGSEGV during job10
no room for 2 older unfinished activities
$(seq -f job%g 3 10)
2 notes not kept
13 notes not kept
END

# In this file the slots begin at 4096, and the copies of the counts at 8192 and 24576.
rotten_blocks() {
  init e --slots 16 --examples 8
  lastwords run e sh -c 'echo begin sync >&3; echo end sync >&3; kill -SEGV $$'
  rot e 4234
  rot e 8202
  lastwords run e echo ran
  lastwords report e | sed -n -e '/^1 /p' -e 's/^ *warning: //p'
  rot e 8202
  rot e 24586
  cp e before
  lastwords run e echo ran 2> /dev/null
  echo "exit $?"
  cmp e before && echo unchanged
}
expect rotten_blocks <<'END'
ran
1 run counted: 1 crashed
1 x crashed with SIGSEGV
some notes are damaged or missing
exit 125
unchanged
END

starts_with_sigpipe_ignored() {
  init f
  : > empty
  chmod +x empty
  trap '' PIPE
  env -i a.b=1 LASTWORDS_0=x=y "$PROGRAM" run f "$(command -v env)" | LC_ALL=C sort
  lastwords run f ./empty 2> /dev/null
  echo "exit $?"
  latest f
  lastwords run f sh -c 'exit 127'
  echo "exit $?"
  latest f
}
expect starts_with_sigpipe_ignored <<'END'
LASTWORDS_0=x=y
a.b=1
exit 126
couldn't be started
couldn't be started
exit 127
exited with 127
exited with 127
END

long_and_odd_lines() {
  init g
  upload='upload /var/lib/tracker/workouts/2027-01-08/segment'
  printf 'begin %s-1.fit\nbegin gps\nbegin %s-2.fit\nend %s-2.fit\nbattery 101\nshutdown' \
    "$upload" "$upload" "$upload" | lastwords record g
  latest g
  lastwords run g true
  lastwords report g | sed -n '/^1 x/p'
}
expect long_and_odd_lines <<'END'
unknown (the notes ended with no shutdown mark)
begin upload /var/lib/tracker/workouts/2027- #cfcd237c
begin gps
begin upload /var/lib/tracker/workouts/2027- #87fe9388
end upload /var/lib/tracker/workouts/2027- #87fe9388
unrecognized line: battery 101
unrecognized line: shutdown
end of input
1 x unknown (the notes ended with no shutdown mark) during gps
END
