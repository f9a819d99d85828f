import ./catalog { Catalog, Signature }
import ./trace { Trace }

test "the export has each part of a snapshot" {
  evidence = Trace {
    notes: [
      Note { number: 0, at: 2ms, event: :begin("sync \"phone\"") },
      Note { number: 1, at: 1s, event: :battery(Battery { percent: 40, power: :charging }) },
      Note { number: 2, at: 2s, event: :killed(11) },
    ],
  }

  var counted = Catalog.new(8)
  crash = Signature { ending: :crashed(11), activity: "sync" }
  counted.add(crash, Example { run: 1, started_at: Moment.epoch(), trace: evidence })
  counted.add(crash, Example { run: 2, trace: Trace { is_damaged: true, forgotten: 3 } })
  uncounted = Uncounted {
    example: Example { run: 3 },
    ending: :unknown(:rebooted),
    later_starts: 1,
  }

  expected = [
    `{"runs":2,"causes":{"crashed":2},"groups":[{`,
    `"ending":{"cause":"crashed","signal":"SIGSEGV"},"activity":"sync","count":2,"last_run":2,`,
    `"first":{"run":1,"started_at":"1970-01-01T00:00:00.000Z","is_damaged":false,`,
    `"forgotten_activities":0,"unfinished":[{"label":"sync \"phone\"","since_ms":2}],`,
    `"battery":{"percent":40,"power":"charging"},"notes":[`,
    `{"number":0,"at_ms":2,"kind":"begin","text":"sync \"phone\""},`,
    `{"number":1,"at_ms":1000,"kind":"battery","battery":{"percent":40,"power":"charging"}},`,
    `{"number":2,"at_ms":2000,"kind":"killed","signal":"SIGSEGV"}]},`,
    `"latest":{"run":2,"is_damaged":true,"forgotten_activities":3,"unfinished":[],"notes":[]}}],`,
    `"ungrouped":{},"uncounted":{"is_running":false,`,
    `"ending":{"cause":"unknown","doubt":"rebooted"},"later_starts":1,`,
    `"example":{"run":3,"is_damaged":false,"forgotten_activities":0,"unfinished":[],"notes":[]}}}`,
  ]

  expect render(Snapshot { catalog: counted, uncounted }) == "{expected.join("")}\n"
}

test "runs with no room for a group are still in the counts" {
  var counted = Catalog.new(8)
  for run in 1..=3 {
    counted.add(Signature { ending: :exited(u8(run)) }, Example { run })
  }

  exported = render(Snapshot { catalog: counted, uncounted: none })
  expect exported.starts_with(`{"runs":3,"causes":{"exited":3},`)
  expect exported.contains(`"ending":{"cause":"exited","code":2}`)
  expect exported.contains(`"ungrouped":{"exited":1}`)
}

fn export_of(how: Ending, evidence: Trace) -> Text {
  example = Example { run: 1, trace: evidence }
  uncounted = Uncounted { example, ending: how, later_starts: 0 }
  render(Snapshot { catalog: Catalog.new(8), uncounted })
}

test "each ending is exported and worded as itself" {
  cases: List<(Ending, Text, Text)> = [
    (:orderly, `{"cause":"orderly"}`, "orderly shutdown"),
    (:crashed(7), `{"cause":"crashed","signal":"SIGBUS"}`, "crashed with SIGBUS"),
    (:killed(9), `{"cause":"killed","signal":"SIGKILL"}`, "killed by SIGKILL"),
    (:exited(3), `{"cause":"exited","code":3}`, "exited with 3"),
    (:not_started, `{"cause":"not_started"}`, "couldn't be started"),
    (:low_battery, `{"cause":"low_battery"}`, "battery ran out"),
    (
      :unknown(:no_evidence),
      `{"cause":"unknown","doubt":"no_evidence"}`,
      "unknown (the notes just stop)",
    ),
  ]

  expect cases.map(case => case.0.cause()) == Cause.all
  for (how, exported, words) in cases {
    expect export_of(how, Trace {}).contains(`"ending":` + exported)
      and wording.of_ending(how) == words
  }
}

test "each kind of note is exported with its details" {
  cases: List<(Event, Text)> = [
    (:end("a"), `"end","text":"a"`),
    (:remark("a"), `"note","text":"a"`),
    (:unrecognized("a"), `"unrecognized","text":"a"`),
    (:shutdown, `"shutdown"`),
    (:reading_expired, `"reading_expired"`),
    (:stop_requested(15), `"stop_requested","signal":"SIGTERM"`),
    (:exited(3), `"exited","code":3`),
    (:not_started, `"not_started"`),
    (:input_ended, `"input_ended"`),
    (:repeated(37), `"repeated","count":37`),
  ]

  for (event, details) in cases {
    expect export_of(:orderly, Trace { notes: [Note { number: 0, at: 0s, event }] })
      .contains(`"notes":[{"number":0,"at_ms":0,"kind":` + details + "}]")
  }
}

test "versions are exported in the order of their last runs, and left out where there are none" {
  var counted = Catalog.new(8)
  counted.add(Signature { ending: :orderly }, Example { run: 1, firmware: "1.3" })
  counted.add(Signature { ending: :exited(1) }, Example { run: 2, firmware: `a"b` })
  counted.add(Signature { ending: :exited(1) }, Example { run: 3, firmware: "1.3" })
  counted.add(Signature { ending: :not_started }, Example { run: 4 })
  uncounted = Uncounted {
    example: Example { run: 5, firmware: "1.4" },
    ending: none,
    later_starts: 0,
  }

  expected = [
    `{"runs":4,"causes":{"orderly":1,"exited":2,"not_started":1},"groups":[`,
    `{"ending":{"cause":"exited","code":1},"count":2,"last_run":3,"firmware":{"a\"b":1,"1.3":1},`,
    `"first":{"run":2,"firmware":"a\"b"},"latest":{"run":3,"firmware":"1.3"}},`,
    `{"ending":{"cause":"not_started"},"count":1,"last_run":4,"first":{"run":4}},`,
    `{"ending":{"cause":"orderly"},"count":1,"last_run":1,"firmware":{"1.3":1},`,
    `"first":{"run":1,"firmware":"1.3"}}],"ungrouped":{},"firmware":[`,
    `{"version":"a\"b","last_run":2,"causes":{"exited":1}},`,
    `{"version":"1.3","last_run":3,"causes":{"orderly":1,"exited":1}}],`,
    `"uncounted":{"is_running":true,"later_starts":0,"example":{"run":5,"firmware":"1.4"}}}`,
  ]

  no_notes = `,"is_damaged":false,"forgotten_activities":0,"unfinished":[],"notes":[]`
  expect render(Snapshot { catalog: counted, uncounted }).replace(no_notes, "")
    == "{expected.join("")}\n"
}

test "retired runs are exported as ungrouped ones are" {
  var counted = Catalog.new(8)
  for run in 1..=3 {
    counted.add(Signature { ending: :exited(u8(run)) }, Example { run })
  }

  expect counted.retire(3) == 2
  exported = render(Snapshot { catalog: counted, uncounted: none })
  expect exported.starts_with(`{"runs":3,"causes":{"exited":3},"groups":[],`)
  expect exported.trim().ends_with(`[],"ungrouped":{"exited":1},"retired":{"exited":2}}`)
}
