import ./catalog { Catalog, Signature }
import ./trace { Trace }

test "the export has each part of a snapshot" {
  evidence = Trace {
    notes: [
      Note { number: 0, at: 2ms, event: :begin("sync \"phone\"") },
      Note { number: 1, at: 1s, event: :battery(Battery { percent: 40, power: :charging }) },
      Note { number: 2, at: 2s, event: :killed(11) },
    ],
  }

  var counted = Catalog.new(8)
  crash = Signature { ending: :crashed(11), activity: "sync" }
  counted.add(crash, Example { run: 1, started_at: Moment.epoch(), trace: evidence })
  counted.add(crash, Example { run: 2, trace: Trace { is_damaged: true, forgotten: 3 } })
  uncounted = Uncounted {
    example: Example { run: 3 },
    ending: :unknown(:rebooted),
    later_starts: 1,
  }

  expected = [
    `{"runs":2,"causes":{"crashed":2},"groups":[{`,
    `"ending":{"cause":"crashed","signal":"SIGSEGV"},"activity":"sync","count":2,"last_run":2,`,
    `"first":{"run":1,"started_at":"1970-01-01T00:00:00.000Z","is_damaged":false,`,
    `"forgotten_activities":0,"unfinished":[{"label":"sync \"phone\"","since_ms":2}],`,
    `"battery":{"percent":40,"power":"charging"},"notes":[`,
    `{"number":0,"at_ms":2,"kind":"begin","text":"sync \"phone\""},`,
    `{"number":1,"at_ms":1000,"kind":"battery","battery":{"percent":40,"power":"charging"}},`,
    `{"number":2,"at_ms":2000,"kind":"killed","signal":"SIGSEGV"}]},`,
    `"latest":{"run":2,"is_damaged":true,"forgotten_activities":3,"unfinished":[],"notes":[]}}],`,
    `"ungrouped":{},"uncounted":{"is_running":false,`,
    `"ending":{"cause":"unknown","doubt":"rebooted"},"later_starts":1,`,
    `"example":{"run":3,"is_damaged":false,"forgotten_activities":0,"unfinished":[],"notes":[]}}}`,
  ]

  expect render(Snapshot { catalog: counted, uncounted }) == "{expected.join("")}\n"
}

test "runs with no room for a group are still in the counts" {
  var counted = Catalog.new(8)
  for run in 1..=3 {
    counted.add(Signature { ending: :exited(u8(run)) }, Example { run })
  }

  exported = render(Snapshot { catalog: counted, uncounted: none })
  expect exported.starts_with(`{"runs":3,"causes":{"exited":3},`)
  expect exported.contains(`"ending":{"cause":"exited","code":2}`)
  expect exported.contains(`"ungrouped":{"exited":1}`)
}
