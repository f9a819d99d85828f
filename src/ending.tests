import ./notes { Battery }

// The events are a minute apart.
fn trace_of(events: [Event]) -> Trace {
  Trace {
    notes: List.filled_by(events.size, at => Note { number: at, at: 1m * at, event: events[at] }),
  }
}

fn after_reboot(events: [Event]) -> Ending { classify(trace_of(events), true, 5) }
fn draining(percent: Percent) -> Event { :battery(Battery { percent, power: :discharging }) }

test "a shutdown mark stands until something else begins" {
  expect after_reboot([:shutdown]) == :orderly
  expect after_reboot([:begin("a"), :shutdown, :end("a"), draining(1), :input_ended]) == :orderly
  expect after_reboot([:shutdown, :begin("a")]) == :unknown(:rebooted)
  expect after_reboot([:stop_requested(15)]) == :unknown(:rebooted)
}

test "a shutdown is only orderly if the program then ends cleanly" {
  clean = each(Event.exited(0), :exited(143), :exited(130), :killed(15), :killed(2))
  expect after_reboot([:shutdown, clean]) == :orderly
  expect after_reboot([:shutdown, :killed(11)]) == :crashed(11)
  expect after_reboot([:shutdown, :killed(9)]) == :killed(9)
  expect after_reboot([:shutdown, :exited(1)]) == :exited(1)
}

test "an exit with no mark isn't orderly" {
  expect after_reboot([:exited(0)]) == :exited(0)
  expect after_reboot([:killed(15)]) == :killed(15)
  expect after_reboot([:not_started]) == :not_started
}

test "the battery is blamed only on a low, fresh, last reading and a reboot" {
  expect after_reboot([draining(5)]) == :low_battery
  expect after_reboot([draining(6)]) == :unknown(:rebooted)
  expect after_reboot([draining(1), draining(50)]) == :unknown(:rebooted)
  expect after_reboot([draining(1), :input_ended]) == :unknown(:input_ended)
  expect classify(trace_of([draining(1)]), false, 5) == :unknown(:same_boot)
  expect classify(trace_of([draining(1)]), none, 5) == :unknown(:no_evidence)

  ten_minutes = [draining(1)] + List.filled(10, Event.remark("tick"))
  expect after_reboot(ten_minutes) == :low_battery
  expect after_reboot(ten_minutes + [Event.remark("tick")]) == :unknown(:rebooted)

  not_draining = Battery { percent: 1, power: each(notes.Power.charging, :unknown) }
  expect after_reboot([:battery(not_draining)]) == :unknown(:rebooted)
}

test "a later note doesn't hide an ending that the keeper saw" {
  bad_exit = each(Event.exited(1), :killed(9), :killed(7), :not_started)
  expect after_reboot([:shutdown, bad_exit, :remark("late")]) == :unknown(:rebooted)
  seen = each(Event.exited(0), :input_ended)
  expect after_reboot([draining(1), seen, :remark("late")]) == :unknown(:rebooted)
}

test "a damaged slot casts doubt on all but the keeper's own last note" {
  doubtful = trace_of([each(Event.shutdown, draining(1), :input_ended)])
  expect classify(Trace { ..doubtful, is_damaged: true }, true, 5) == :unknown(:damaged_notes)
  expect classify(Trace { ..trace_of([:killed(6)]), is_damaged: true }, true, 5) == :crashed(6)
}

test "a run with no notes is unknown" { expect after_reboot([]) == :unknown(:rebooted) }

// The claims about counts use `cause` too, so they wouldn't notice a slip in it.
test "an ending is counted under the cause of the same name" (how: Ending) {
  expect "{how}".cut('(').0 == how.cause().name
}
