import ./ending { Ending }
import ./notes { Battery, Note }

fn boot(number: u8) -> BootId { [number; 16] }

fn low_reading() -> Trace {
  battery = Battery { percent: 2, power: :discharging }
  Trace { notes: [Note { number: 0, at: 0s, event: :battery(battery) }] }
}

fn Ledger.start(edit self, boot_id: BootId?, slots: Trace) {
  @announce(boot_id)
  @settle(slots, 5, Launch { at: Moment.epoch(), boot: boot_id })
}

fn Ledger.counts(self) -> List<(Ending, Int)> {
  @catalog.groups.map(group => (group.signature.ending, Int(group.count)))
}

test "a run is counted by the next start" {
  var ledger = Ledger.new(8)
  ledger.start(boot(1), Trace {})
  expect ledger.counts() == []
  ledger.start(boot(2), low_reading())
  expect ledger.counts() == [(:low_battery, 1)]
}

test "starts that die while examining are counted, and don't change the verdict" {
  var ledger = Ledger.new(8)
  ledger.start(boot(1), Trace {})
  for number in [1, 2, 3] { ledger.announce(boot(u8(number))) }
  ledger.start(boot(4), low_reading())
  expect ledger.counts() == [(:unknown(:same_boot), 1), (:unknown(:interrupted_start), 3)]
}

test "a file's very first start is counted even if it dies" {
  var ledger = Ledger.new(8)
  ledger.announce(boot(1))
  ledger.start(boot(2), low_reading())
  expect ledger.counts() == [(:unknown(:interrupted_start), 1)]
}

test "a reboot isn't assumed without both boot ids, or carried over to the next run" {
  var ledger = Ledger.new(8)
  ledger.start(boot(1), Trace {})
  ledger.start(boot(2), Trace {})
  ledger.start(none, low_reading())
  ledger.start(boot(3), low_reading())
  expect ledger.counts() == [(:unknown(:rebooted), 1), (:unknown(:no_evidence), 2)]
}

test "a run keeps its version past starts that die, and those have none" {
  var ledger = Ledger.new(8)
  ledger.announce(none)
  ledger.settle(Trace {}, 5, Launch { at: Moment.epoch(), boot: none, firmware: "1.2" })
  for _ in 0..3 { ledger.announce(none) }
  ledger.settle(Trace {}, 5, Launch { at: Moment.epoch(), boot: none, firmware: "1.3" })

  counted = ledger.catalog
  expect ledger.counts() == [(:unknown(:no_evidence), 1), (:unknown(:interrupted_start), 2)]
  expect counted.listed().map(it => (Text(it.version), it.count_of(:unknown))) == [("1.2", 1)]
  expect counted.groups.map(group => counted.versions_of(group).size) == [1, 0]
  expect counted.groups[1].first.firmware is none and counted.groups[1].latest?.firmware is none
}
