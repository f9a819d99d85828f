import ./catalog { Signature }
import ./notes { Battery, Note }

test "a report has the counts, each group's examples and the run that isn't counted yet" {
  evidence = Trace {
    notes: [
      Note { number: 0, at: 2ms, event: :begin("sync phone") },
      Note { number: 41, at: 90s, event: :battery(Battery { percent: 40, power: :charging }) },
      Note { number: 42, at: 91.5s, event: :killed(11) },
    ],
    is_damaged: true,
    forgotten: 2,
  }

  var counted = Catalog.new(8)
  counted.add(Signature { ending: :orderly }, Example { run: 1 })
  crash = Signature { ending: :crashed(11), activity: "sync" }
  counted.add(crash, Example { run: 2, started_at: Moment.epoch(), trace: evidence })
  counted.add(crash, Example { run: 3 })
  uncounted = Uncounted { example: Example { run: 4 }, ending: :low_battery, later_starts: 1 }

  expect render(Snapshot { catalog: counted, uncounted }) == """
    3 runs counted: 1 orderly, 2 crashed

    2 x crashed with SIGSEGV during sync
      first: run 2, started 1970-01-01T00:00:00.000Z
        warning: some notes are damaged or missing
        warning: no room for 2 older unfinished activities
        unfinished: sync phone, since 0.002s
        battery: 40%, charging, at 90.000s
              0.002s  begin sync phone
                 ...  40 notes not kept
             90.000s  battery 40%, charging
             91.500s  ended by SIGSEGV
      latest: run 3

    1 x orderly shutdown
      first: run 1

    Not counted until the next start: battery ran out
      notes: run 4
      followed by 1 unfinished start

    """
}

test "a report says which runs there was no room for" {
  var counted = Catalog.new(8)
  for index, code in [1, 2, 3] {
    counted.add(Signature { ending: :exited(u8(code)) }, Example { run: index + 1 })
  }

  expect render(Snapshot { catalog: counted, uncounted: none })
    .starts_with("3 runs counted: 3 exited\nWith no room for a group: 1 exited\n")
}

fn with_versions() -> Snapshot {
  var counted = Catalog.new(8)
  counted.add(Signature { ending: :orderly }, Example { run: 1, firmware: "1.3" })
  counted.add(Signature { ending: :exited(1) }, Example { run: 2, firmware: "1.2" })
  counted.add(Signature { ending: :exited(1) }, Example { run: 3, firmware: "1.3" })
  counted.add(Signature { ending: :not_started }, Example { run: 4 })
  example = Example { run: 5, started_at: Moment.epoch(), firmware: "1.4" }
  Snapshot { catalog: counted, uncounted: Uncounted { example, ending: none, later_starts: 0 } }
}

test "versions are in the order of their last runs, and zeros are left out" {
  expect render(with_versions()) == """
    4 runs counted: 1 orderly, 2 exited, 1 not started
    Firmware 1.2, last in run 2: 1 exited
    Firmware 1.3, last in run 3: 1 orderly, 1 exited

    2 x exited with 1
      firmware: 1 on 1.2, 1 on 1.3
      first: run 2, firmware 1.2
      latest: run 3, firmware 1.3

    1 x couldn't be started
      first: run 4

    1 x orderly shutdown
      firmware: 1 on 1.3
      first: run 1, firmware 1.3

    Not counted until the next start: still running
      notes: run 5, firmware 1.4, started 1970-01-01T00:00:00.000Z

    """
}

test "retired runs come after those with no room, and before the versions" {
  var counted = Catalog.new(8)
  for run in 1..=3 {
    counted.add(Signature { ending: :exited(u8(run)) }, Example { run, firmware: "2.0" })
  }

  expect counted.retire(3) == 2
  expect render(Snapshot { catalog: counted, uncounted: none }) == """
    3 runs counted: 3 exited
    With no room for a group: 1 exited
    Retired: 2 exited
    Firmware 2.0, last in run 3: 3 exited

    """
}

test "a count is shown as a note of its own" {
  evidence = Trace {
    notes: [
      Note { number: 0, at: 2ms, event: :remark("retry") },
      Note { number: 1, at: 2ms, event: :repeated(10) },
      Note { number: 2, at: 4ms, event: :repeated(37) },
      Note { number: 3, at: 5ms, event: :killed(6) },
    ],
  }

  var out = ""
  add_example(edit out, "first", Example { run: 1, trace: evidence })
  expect out.lines() == [
    "  first: run 1",
    "          0.002s  note retry",
    "          0.002s  10 times in a row",
    "          0.004s  37 times in a row",
    "          0.005s  ended by SIGABRT",
  ]
}
