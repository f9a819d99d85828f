import ./notes { Note }

fn Catalog.see(edit self, signature: Signature, version: Version? = none) {
  @add(signature, Example { run: @total + 1, firmware: version })
}

fn crash_in(activity: Str) -> Signature { Signature { ending: :crashed(11), activity } }

// Returns each group's count, and the runs that it has as examples.
fn Catalog.summary(self) -> List<(Int, Int, Int?)> {
  @groups.map(
    group => (Int(group.count), Int(group.first.run), group.latest.map(it => Int(it.run)))
  )
}

test "incidents are grouped by the first word of the newest unfinished activity" {
  evidence = Trace {
    notes: [
      Note { number: 0, at: 0s, event: :begin("workout") },
      Note { number: 1, at: 1s, event: :begin("write log-17") },
      Note { number: 2, at: 2s, event: :begin("draw") },
      Note { number: 3, at: 3s, event: :end("draw"), closes: 2 },
    ],
  }

  expect signature_of(:crashed(11), evidence) == crash_in("write")
  expect signature_of(:crashed(11), Trace {}).activity is none
  expect signature_of(each(Ending.orderly, :low_battery), evidence).activity is none
}

test "a flood keeps its first and latest, and leaves the rare failure alone" {
  var catalog = Catalog.new(8)
  catalog.see(crash_in("rare"))
  for _ in 0..1000 { catalog.see(crash_in("common")) }
  expect catalog.summary() == [(1, 1, none), (1000, 2, 1001)]
}

test "new groups take second examples, the orderly one first and then the stalest" {
  var catalog = Catalog.new(8)
  repeated = [crash_in("a"), crash_in("b"), Signature { ending: :orderly }]
  for signature in repeated[..] + repeated { catalog.see(signature) }
  for how in [Ending.low_battery, :exited(1), :killed(9)] { catalog.see(Signature { ending: how }) }
  expect catalog.summary()[..3] == [(2, 1, 4), (2, 2, 5), (2, 3, none)]

  catalog.see(Signature { ending: :not_started })
  catalog.see(crash_in("a"))
  catalog.see(crash_in("b"))
  expect catalog.summary()[..3] == [(3, 1, none), (3, 2, 12), (2, 3, none)]
}

test "a failure that strikes everywhere leaves room for each other cause" {
  var catalog = Catalog.new(16)
  for index in 0..100 { catalog.see(crash_in("job{index}")) }
  expect catalog.groups.size == 10 and catalog.ungrouped.get(:crashed) == 90

  others = [Ending.orderly, :killed(9), :exited(1), :not_started, :low_battery, :unknown(:rebooted)]
  for how in others { catalog.see(Signature { ending: how }) }
  expect catalog.groups.size == 16 and catalog.ungrouped.size == 1
}

type Job = gps | sync | flash

table Kind | ending: Ending {
  orderly  | :orderly
  segv     | :crashed(11)
  abort    | :crashed(6)
  killed   | :killed(9)
  flat     | :low_battery
  reboot   | :unknown(:rebooted)
}

test "the catalog agrees with a list of every run" (runs: List<(Kind, Job)>) {
  history = runs.map(((kind, job)) => Signature { ending: kind.ending, activity: job.name })
  var catalog = Catalog.new(9)
  for signature in history { catalog.see(signature) }

  for group in catalog.groups {
    expect group.count == history.count(each => each == group.signature)
    expect history.find(group.signature) == group.first.run - 1
    expect history.find_last_where(each => each == group.signature) == group.last_run - 1
    if group.count > 1 and group.latest is none { expect catalog.example_count() == 9 }
  }

  for cause in Cause.all {
    seen = history.filter(each => each.ending.cause() == cause)
    expect seen.count(each => not catalog.groups.any(group => group.signature == each))
      == (catalog.ungrouped.get(cause) else 0)
    expect catalog.count_of(cause) == seen.size
    if seen.first() is some(first) { expect catalog.groups.any(group => group.signature == first) }
  }
}

test "a fifth version displaces the one whose last run is oldest, which returns with nothing" {
  var catalog = Catalog.new(8)
  for version in ["A", "B", "A", "C", "D", "E", "B"] { catalog.see(crash_in("sync"), version) }
  catalog.see(crash_in("sync"))
  expect catalog.listed().map(it => (Text(it.version), Int(it.last_run), it.count_of(:crashed)))
    == [("C", 4, 1), ("D", 5, 1), ("E", 6, 1), ("B", 7, 1)]

  group = catalog.groups[0]
  expect ["A", "B", "C", "D", "E"].map(it => catalog.count_on(group, it)) == [0, 1, 1, 1, 1]
  expect group.count == 8 and group.first.firmware == "A"
}

type Build = a | b | c | d | e | f
type Run { signature: Signature, build: Build? }

// A version is dropped once four others have run since it last did. Returns the numbers of the runs
// that it still has.
fn runs_kept_for(build: Build, history: [Run]) -> List<Int> {
  var kept = List<Int>(), others = Set<Build>()
  for index, run in history {
    current = run.build else continue
    if current == build {
      kept.push(index + 1)
      others = Set()
    } else {
      _ = others.add(current)
      if others.size == 4 { kept.clear() }
    }
  }

  kept
}

fn expect_versions(catalog: Catalog, history: [Run]) {
  for build in Build.all {
    kept = runs_kept_for(build, history)
    listed = catalog.listed()
    release = listed.first_where(each => each.version == build.name)
    expect release.map(it => Int(it.last_run)) == kept.last()
    for cause in Cause.all {
      expect (release?.count_of(cause) else 0)
        == kept.count(run => history[run - 1].signature.ending.cause() == cause)
    }

    for group in catalog.groups {
      expect catalog.count_on(group, build.name) == kept.count(
        run => run >= group.first.run and history[run - 1].signature == group.signature
      )
    }
  }
}

test "each version's counts agree with a list of every run" (runs: List<(Kind, Job, Build?)>) {
  var catalog = Catalog.new(9), unversioned = Catalog.new(9), history = List<Run>()
  for (kind, job, build) in runs {
    signature = Signature { ending: kind.ending, activity: job.name }
    catalog.see(signature, build.map(it => Version(it.name)))
    unversioned.see(signature)
    history.push(Run { signature, build })
  }

  expect_versions(catalog, history)
  expect catalog.summary() == unversioned.summary()
}

test "retiring frees places, and still holds one for each cause that has no group" {
  var catalog = Catalog.new(8)
  catalog.see(Signature { ending: :orderly })
  for job in ["a", "b", "c", "b"] { catalog.see(crash_in(job)) }
  expect catalog.retire(4) == 2
  expect catalog.summary() == [(2, 3, 5)]

  for job in ["a", "c"] { catalog.see(crash_in(job)) }
  catalog.see(Signature { ending: :orderly })
  expect catalog.summary() == [(2, 3, 5), (1, 6, none), (1, 8, none)]
  expect catalog.ungrouped.get(:crashed) == 2 and catalog.count_of(:crashed) == 6
  expect catalog.retired.get(:crashed) == 1 and catalog.retired.get(:orderly) == 1
}

type Step = run(Kind, Job, Build?) | retire(runs_ago: u8)
type Fate = grouped | ungrouped | retired

// Where a new run goes, given where the earlier ones are.
fn fate_of(signature: Signature, history: [Run], fates: [Fate], capacity: Int) -> Fate {
  var kinds = [signature].map(it => it)
  for at, run in history {
    if fates[at] is :grouped { _ = kinds.push_unique(run.signature) }
  }

  held = Cause.all.count(cause => kinds.all(kind => kind.ending.cause() != cause))
  if kinds.size + held <= capacity { :grouped } else { :ungrouped }
}

fn expect_fates(catalog: Catalog, history: [Run], fates: [Fate]) {
  runs = List.filled_by(history.size, at => at)
  for group in catalog.groups {
    own = runs.filter(at => fates[at] is :grouped and history[at].signature == group.signature)
    expect own.size == group.count
    expect own.first() == group.first.run - 1 and own.last() == group.last_run - 1
  }

  for cause in Cause.all {
    own = runs.filter(at => history[at].signature.ending.cause() == cause)
    expect catalog.count_of(cause) == own.size
    expect (catalog.ungrouped.get(cause) else 0) == own.count(at => fates[at] is :ungrouped)
    expect (catalog.retired.get(cause) else 0) == own.count(at => fates[at] is :retired)
  }
}

test "runs and retirements agree with a list of every run" (steps: List<Step>) {
  var catalog = Catalog.new(9), history = List<Run>(), fates = List<Fate>()
  for step in steps {
    match step {
      :run(kind, job, build) => {
        signature = Signature { ending: kind.ending, activity: job.name }
        catalog.see(signature, build.map(it => Version(it.name)))
        fates.push(fate_of(signature, history, fates, 9))
        history.push(Run { signature, build })
      }
      :retire(runs_ago) => {
        through = max(history.size - runs_ago % 16, 0)
        var gone = List<Signature>()
        for at, run in history {
          if fates[at] is :grouped and history[through..].all(it => it.signature != run.signature) {
            fates[at] = :retired
            _ = gone.push_unique(run.signature)
          }
        }

        expect catalog.retire(through) == gone.size
      }
    }

    expect_fates(catalog, history, fates)
  }

  expect_versions(catalog, history)
}
