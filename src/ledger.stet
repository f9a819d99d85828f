// All that's remembered from one run to the next. A start changes it twice, and saves it each time:
// `announce` gives the new run a number, and `settle` counts every run before it.
//
// A run's count and the fact that it was counted are one value, so no crash can separate them.
import bytes { Bytes }
import ./catalog { Capacity, Catalog, Example, Signature }
import ./ending
import ./notes { Percent }
import ./trace { Trace }

// The kernel's name for one boot of the machine.
pub type BootId = [u8; 16]

pub data Launch { at: Moment, boot: BootId? }

pub type Ledger {
  pub readonly started: Size = 0,  // the number of the latest run
  pub readonly catalog: Catalog,   // runs 1 to its total

  // These two are about the oldest uncounted run, which is the only one that can have notes. It has
  // no launch if it died before it had settled. `rebooted` is noted by the very next start, since
  // if that dies, the one that gets to examine the run may be many boots later.
  pub readonly launch: Launch? = none,
  pub readonly rebooted: Bool? = none,
}
  claim @catalog.total <= @started

pub Ledger is Bytes { is_saved = true }

pub fn Ledger.new(capacity: Capacity) -> Ledger {
  claim result.started == 0

  Ledger { catalog: Catalog.new(capacity) }
}

pub fn Ledger.oldest_uncounted(self) -> Size { @catalog.total + 1 }

pub fn Ledger.announce(edit self, boot: BootId?) {
  claim @started == old @started + 1 and identical(@catalog, old @catalog)

  if @started == @oldest_uncounted() and @launch?.boot is some(before) and boot is some(now) {
    @rebooted = now != before
  }

  @started += 1
}

// Classifies an uncounted run. `slots` is what the slots have of the oldest one.
pub fn Ledger.examine(self, run: Size, slots: Trace, low_battery: Percent) -> (Signature, Example) {
  claim result.1.run == run

  if run == @oldest_uncounted() and @launch is some(launch) {
    how = ending.classify(slots, @rebooted, low_battery)
    return (catalog.signature_of(how, slots), Example { run, started_at: launch.at, trace: slots })
  }

  (Signature { ending: :unknown(:interrupted_start) }, Example { run })
}

// Counts all the runs that have ended, and hands the slots to the one that was just announced.
pub fn Ledger.settle(edit self, slots: Trace, low_battery: Percent, launch: Launch) {
  require @catalog.total < @started

  // Each run before this one has been counted once, however many starts died on the way here.
  claim @started == old @started and @catalog.total == @started - 1

  // No group loses its count or its first example.
  claim @catalog.groups.size >= old @catalog.groups.size and every at, was in old @catalog.groups {
    @catalog.groups[at].first == was.first and @catalog.groups[at].count >= was.count
  }

  var counted = copy @catalog
  for run in @oldest_uncounted()..@started {
    invariant counted.total == run - 1
    invariant counted.groups.size >= @catalog.groups.size and every at, was in @catalog.groups {
      counted.groups[at].first == was.first and counted.groups[at].count >= was.count
    }

    (signature, example) = @examine(run, slots, low_battery)
    counted.add(signature, example)
  }

  self = Ledger { started: @started, catalog: counted, launch }
}
