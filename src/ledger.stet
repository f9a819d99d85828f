// All that's remembered from one run to the next. A start changes it twice, and saves it each time:
// `announce` gives the new run a number, and `settle` counts every run before it.
//
// A run's count and the fact that it was counted are one value, so no crash can separate them.
import bytes { Bytes }
import ./catalog { Capacity, Catalog, Example, Signature }
import ./ending { Cause }
import ./firmware { Version }
import ./notes { Percent }
import ./trace { Trace }

// The kernel's name for one boot of the machine.
pub type BootId = [u8; 16]

pub data Launch { at: Moment, boot: BootId?, firmware: Version? = none }

pub type Ledger {
  pub readonly started: Size = 0,  // the number of the latest run
  pub readonly catalog: Catalog,   // runs 1 to its total

  // These two are about the oldest uncounted run, which is the only one that can have notes. It has
  // no launch if it died before it had settled. `rebooted` is noted by the very next start, since
  // if that dies, the one that gets to examine the run may be many boots later.
  pub readonly launch: Launch? = none,
  pub readonly rebooted: Bool? = none,
}
  claim @catalog.total <= @started

pub Ledger is Bytes { is_saved = true }

pub fn Ledger.new(capacity: Capacity) -> Ledger {
  claim result.started == 0 and result.launch is none and result.rebooted is none

  Ledger { catalog: Catalog.new(capacity) }
}

pub fn Ledger.oldest_uncounted(self) -> Size { @catalog.total + 1 }

pub fn Ledger.announce(edit self, boot: BootId?) {
  claim @started == old @started + 1
    and identical(@catalog, old @catalog)
    and @launch == old @launch

  // Only the very next start says whether a run ended in a reboot, and only if both boots are
  // known.
  claim if old @started == @catalog.total + 1 and @launch?.boot is not none and boot is not none {
    @rebooted == (boot != @launch?.boot)
  } else {
    @rebooted == old @rebooted
  }

  if @started == @oldest_uncounted() and @launch?.boot is some(before) and boot is some(now) {
    @rebooted = now != before
  }

  @started += 1
}

// Whether an uncounted run is judged by its own notes and its own reboot. A run that never got as
// far as having the slots has neither.
pub spec fn Ledger.is_fair(
  self,
  signature: Signature,
  example: Example,
  slots: Trace,
  low_battery: Int,
) -> Bool {
  if example.run == @catalog.total + 1 and @launch is some(launch) {
    example.trace == slots
      and example.started_at == launch.at
      and example.firmware == launch.firmware
      and ending.fits(signature.ending, slots, @rebooted, low_battery)
      and signature.blames_fairly(slots)
  } else {
    example.trace.notes.is_empty()
      and example.started_at is none
      and example.firmware is none
      and signature.ending is :unknown(:interrupted_start)
      and signature.activity is none
  }
}

// Classifies an uncounted run. `slots` is what the slots have of the oldest one.
pub fn Ledger.examine(self, run: Size, slots: Trace, low_battery: Percent) -> (Signature, Example) {
  claim result.1.run == run and @is_fair(result.0, result.1, slots, low_battery)

  if run == @oldest_uncounted() and @launch is some(launch) {
    how = ending.classify(slots, @rebooted, low_battery)
    example = Example { run, started_at: launch.at, firmware: launch.firmware, trace: slots }
    return (catalog.signature_of(how, slots), example)
  }

  (Signature { ending: :unknown(:interrupted_start) }, Example { run })
}

// Whether `counted` is the catalog with the oldest uncounted run added under `verdict`, and each
// run after it as an interrupted start.
spec fn adds_runs(counted: Catalog, earlier: Catalog, verdict: Signature) -> Bool {
  added = counted.total - earlier.total
  (every cause: Cause {
    counted.runs_with_cause(cause)
      == earlier.runs_with_cause(cause)
        + Int(added > 0 and cause == verdict.ending.cause())
        + if cause is :unknown { max(added - 1, 0) } else { 0 }
  })
    and every kind: Signature {
      kind.ending is :unknown(:interrupted_start)
        or counted.runs_in_group(kind)
          == earlier.runs_in_group(kind)
            + Int(added > 0 and kind == verdict and earlier.has_room_for(verdict))
    }
}

// Whether each example in `counted` was there before, or is an uncounted run's, fairly judged.
spec fn Ledger.accounts_for(self, counted: Catalog, slots: Trace, low_battery: Int) -> Bool {
  every kind: Signature {
    every kept: Example {
      if counted.shows(kind, kept) and not @catalog.shows(kind, kept) {
        @catalog.total < kept.run <= counted.total and @is_fair(kind, kept, slots, low_battery)
      }
    }
  }
}

// Whether the versions in `counted` have gained just the oldest uncounted run, under the version
// that it was launched with.
spec fn Ledger.credits_launch(self, counted: Catalog, verdict: Signature) -> Bool {
  own = if counted.total > @catalog.total { @launch?.firmware } else { none }
  counted.credits(@catalog, @catalog.total + 1, verdict, own)
}

// Counts all the runs that have ended, and hands the slots to the one that was just announced.
pub fn Ledger.settle(edit self, slots: Trace, low_battery: Percent, launch: Launch) {
  require @catalog.total < @started

  // Each run before this one has been counted once, however many starts died on the way here.
  claim @started == old @started and @catalog.total == @started - 1

  // Each is counted under its own ending, and kept with its own notes.
  claim adds_runs(
    @catalog,
    old @catalog,
    (old self).examine(old @oldest_uncounted(), slots, low_battery).0,
  )
  claim (old self).accounts_for(@catalog, slots, low_battery)
  claim (old self).credits_launch(
    @catalog,
    (old self).examine(old @oldest_uncounted(), slots, low_battery).0,
  )

  // Nothing that was known of those runs is carried over to the new one.
  claim @launch == launch and @rebooted is none

  // No group loses its count or its first example.
  claim @catalog.groups.size >= old @catalog.groups.size and every at, was in old @catalog.groups {
    @catalog.groups[at].first == was.first and @catalog.groups[at].count >= was.count
  }

  spec verdict = @examine(@oldest_uncounted(), slots, low_battery).0
  var counted = copy @catalog
  for run in @oldest_uncounted()..@started {
    invariant counted.total == run - 1
    invariant if run == @oldest_uncounted() { identical(counted, @catalog) }

    // What's claimed of all the runs is true of those that have been counted so far.
    invariant adds_runs(counted, @catalog, verdict)
    invariant @accounts_for(counted, slots, low_battery)
    invariant @credits_launch(counted, verdict)
    invariant counted.groups.size >= @catalog.groups.size and every at, was in @catalog.groups {
      counted.groups[at].first == was.first and counted.groups[at].count >= was.count
    }

    (signature, example) = @examine(run, slots, low_battery)
    counted.add(signature, example)
  }

  self = Ledger { started: @started, catalog: counted, launch }
}

// Returns how many groups it removed.
pub fn Ledger.retire(edit self, through: Int) -> Int {
  // It isn't a run, and leaves all that's known of the uncounted ones alone.
  claim identical(self, Ledger { ..old self, catalog: @catalog })
    and @catalog.total == old @catalog.total
  claim @catalog.groups == (old @catalog.groups).filter(group => group.last_run > through)
  claim Catalog.retire.calls.size == 1
    and any Catalog.retire(left) returned _ { identical(@catalog, left) }
  claim before Catalog.retire(given, run) { identical(given, old @catalog) and run == through }

  @catalog.retire(through)
}
