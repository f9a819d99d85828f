import system { FakeDisk }

with Fs, Disk, FileInfo, FileControl = FakeDisk.new()

fn set_attribute(name: Str, value: Str) { Fs.files["cell/{name}"] = concat([value, "\n"]) }

test "a reading is noted when it changes, and every five minutes" {
  var gauge = Gauge.new("cell")
  set_attribute("capacity", "40")
  expect gauge.sample(0s) == Battery { percent: 40, power: :unknown }
  expect gauge.sample(299s) is none
  expect gauge.sample(300s) == Battery { percent: 40, power: :unknown }
  set_attribute("status", "Discharging")
  expect gauge.sample(301s) == Battery { percent: 40, power: :discharging }
  set_attribute("status", each("Charging", "Full", "Not charging"))
  expect gauge.sample(302s) == Battery { percent: 40, power: :charging }
}

test "a gauge that's missing or talks nonsense gives no reading, and is logged once" {
  var gauge = Gauge.new("cell")
  expect gauge.sample(0s) is none
  set_attribute("capacity", each("", "-1", "101", "low"))
  expect gauge.sample(1s) is none
  expect Log.line.calls.size == 1
  set_attribute("capacity", "0")
  expect gauge.sample(2s)?.percent == 0
}
