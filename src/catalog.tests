import ./notes { Note }

fn Catalog.see(edit self, signature: Signature) { @add(signature, Example { run: @total + 1 }) }
fn crash_in(activity: Str) -> Signature { Signature { ending: :crashed(11), activity } }

// Returns each group's count, and the runs that it has as examples.
fn Catalog.summary(self) -> List<(Int, Int, Int?)> {
  @groups.map(
    group => (Int(group.count), Int(group.first.run), group.latest.map(it => Int(it.run)))
  )
}

test "incidents are grouped by the first word of the newest unfinished activity" {
  evidence = Trace {
    notes: [
      Note { number: 0, at: 0s, event: :begin("workout") },
      Note { number: 1, at: 1s, event: :begin("write log-17") },
      Note { number: 2, at: 2s, event: :begin("draw") },
      Note { number: 3, at: 3s, event: :end("draw"), closes: 2 },
    ],
  }

  expect signature_of(:crashed(11), evidence) == crash_in("write")
  expect signature_of(:crashed(11), Trace {}).activity is none
  expect signature_of(each(Ending.orderly, :low_battery), evidence).activity is none
}

test "a flood keeps its first and latest, and leaves the rare failure alone" {
  var catalog = Catalog.new(8)
  catalog.see(crash_in("rare"))
  for _ in 0..1000 { catalog.see(crash_in("common")) }
  expect catalog.summary() == [(1, 1, none), (1000, 2, 1001)]
}

test "new groups take second examples, the orderly one first and then the stalest" {
  var catalog = Catalog.new(8)
  repeated = [crash_in("a"), crash_in("b"), Signature { ending: :orderly }]
  for signature in repeated[..] + repeated { catalog.see(signature) }
  for how in [Ending.low_battery, :exited(1), :killed(9)] { catalog.see(Signature { ending: how }) }
  expect catalog.summary()[..3] == [(2, 1, 4), (2, 2, 5), (2, 3, none)]

  catalog.see(Signature { ending: :not_started })
  catalog.see(crash_in("a"))
  catalog.see(crash_in("b"))
  expect catalog.summary()[..3] == [(3, 1, none), (3, 2, 12), (2, 3, none)]
}

test "a failure that strikes everywhere leaves room for each other cause" {
  var catalog = Catalog.new(16)
  for index in 0..100 { catalog.see(crash_in("job{index}")) }
  expect catalog.groups.size == 10 and catalog.ungrouped.get(:crashed) == 90

  others = [Ending.orderly, :killed(9), :exited(1), :not_started, :low_battery, :unknown(:rebooted)]
  for how in others { catalog.see(Signature { ending: how }) }
  expect catalog.groups.size == 16 and catalog.ungrouped.size == 1
}

type Job = gps | sync | flash

table Kind | ending: Ending {
  orderly  | :orderly
  segv     | :crashed(11)
  abort    | :crashed(6)
  killed   | :killed(9)
  flat     | :low_battery
  reboot   | :unknown(:rebooted)
}

test "the catalog agrees with a list of every run" (runs: List<(Kind, Job)>) {
  history = runs.map(((kind, job)) => Signature { ending: kind.ending, activity: job.name })
  var catalog = Catalog.new(9)
  for signature in history { catalog.see(signature) }

  for group in catalog.groups {
    expect group.count == history.count(each => each == group.signature)
    expect history.find(group.signature) == group.first.run - 1
    expect history.find_last_where(each => each == group.signature) == group.last_run - 1
    if group.count > 1 and group.latest is none { expect catalog.example_count() == 9 }
  }

  for cause in Cause.all {
    seen = history.filter(each => each.ending.cause() == cause)
    expect seen.count(each => not catalog.groups.any(group => group.signature == each))
      == (catalog.ungrouped.get(cause) else 0)
    expect catalog.count_of(cause) == seen.size
    if seen.first() is some(first) { expect catalog.groups.any(group => group.signature == first) }
  }
}
