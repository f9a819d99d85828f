// Each run is counted once, in the right group, whatever fails or overlaps with its start.
import exec { Script, Scripts }
import sim
import tasks
import server/scenarios { power_loss, read_file_bytes, run_command, set_disk_fault }
import ../fixtures { set_boot }
import ../main { with_machine }
import ./helpers { Job, Line, headings, record, report_text, start_recording, with_note_file }

with scenarios

test "each start counts the run before it" {
  with_note_file(() => {
    record("begin sync\nend sync\nshutdown\n")
    record("begin sync\nbegin gps fix\nend sync\n")
    _ = start_recording("")
    expect headings() == [
      "2 runs counted: 1 orderly, 1 unknown",
      "1 x unknown (the notes ended with no shutdown mark) during gps",
      "1 x orderly shutdown",
      "Not counted until the next start: still running",
    ]
  })
}

test "an end closes its own activity, even if the labels only differ past what a note holds" {
  with_note_file(() => {
    upload = "upload /var/lib/tracker/workouts/2027-01-08/segment"
    record("begin {upload}-1.fit\nbegin gps\nbegin {upload}-2.fit\nend {upload}-1.fit\n")
    record("")
    expect headings()[1] == "1 x unknown (the notes ended with no shutdown mark) during upload"
  })
}

type Lines = List<Line> where it.size <= 8  // So no activity is crowded out of 16 slots.
type Stop = end_of_input | kill | power_cut
type Runs = List<(Lines, Stop)> where it.size <= 6

// Works out a run's group from all its lines, as README.md describes it.
fn expected_group(lines: [Line], stop: Stop) -> Text {
  var jobs = List<Job>(), has_mark = false, is_low = false
  for line in lines {
    match line {
      :begin(job) => {
        jobs.push(job)
        has_mark = false
      }
      :end(job) => if jobs.find_last_where(each => each == job) is some(at) { _ = jobs.remove(at) }
      :low_battery => is_low = true
      :full_battery => is_low = false
      :shutdown => has_mark = true
      :chatter | :streak => {}
    }
  }

  if has_mark { return "orderly shutdown" }
  if is_low and stop is :power_cut { return "battery ran out" }
  known = match stop {
    :end_of_input => "the notes ended with no shutdown mark"
    :kill => "the keeper died, but the machine stayed up"
    :power_cut => "the machine had rebooted"
  }

  if jobs.last() is some(job) { "unknown ({known}) during {job.name}" } else { "unknown ({known})" }
}

test "the report agrees with a list of every run, and the file keeps its size" (runs: Runs) {
  set_time_limit(120s)
  with_machine(() => {
    set_boot("a")
    expect run_command("init notes --slots 16").exit_code == 0
    reserved = read_file_bytes("notes")?.size
    var counts = Map<Text, Int>()
    for index, (lines, stop) in runs {
      input = lines.map(line => line.text()).join("")
      match stop {
        :end_of_input => record(input)
        :kill => start_recording(input).signal(:kill)
        :power_cut => {
          _ = start_recording(input)
          power_loss()
          set_boot("{index}")
        }
      }

      counts.increment(expected_group(lines, stop))
    }

    record("")
    expect headings().filter(line => line.contains(" x ")).sorted()
      == counts.map((group, count) => "{count} x {group}").sorted()
    expect read_file_bytes("notes")?.size == reserved
  })
}

test "whatever fails in a start, the run before it is counted once" {
  with_note_file(() => {
    record("begin sync\n")
    result = simulate(() => run_command("record notes", input: "begin gps\nend gps\nshutdown\n"))
    record("")
    found = headings()

    // If the slots fail three reads the run is damaged, unless that start dies before it saves.
    is_sound = found.has("1 x unknown (the notes ended with no shutdown mark) during sync")
    if result.stderr.contains("its notes can't be read") {
      expect if is_sound { result.exit_code != 0 } else { found[1].ends_with("notes are damaged)") }
    } else {
      expect is_sound
    }

    expect found[0].starts_with("1 run counted") or found[0].starts_with("2 runs counted")
    if result.exit_code == 0 { expect found[0] == "2 runs counted: 1 orderly, 1 unknown" }
  })
}

test "run doesn't start a program whose run couldn't be counted" {
  with_note_file(() => {
    Exec.register("tracker", Script {})
    set_disk_fault(:error)
    expect run_command("run notes tracker").exit_code == 125
    set_disk_fault(:ok)
    expect Exec.calls.is_empty()
  })
}

test "of keepers that start at once, each is counted or refused" {
  with_note_file(() => {
    results = simulate(only: [], () => {
      tasks.map_index(3, _ => run_command("record notes", input: "shutdown\n"))
    })

    expect results.all(it => it.exit_code == 0 or it.stderr.contains("another keeper is using it"))
    runs = results.count(it => it.exit_code == 0)
    record("")
    expect headings()[0] == "{runs.with_noun("run", "runs")} counted: {runs} orderly"
  })
}

test "a report that a start overtakes never loses sight of a run" {
  with_note_file(() => {
    record("begin sync\n")
    operation = each(1..=60)
    (seen, overtaken) =
      sim.pause_at_file_operation(operation, 1m, () => report_text(), _ => record("shutdown\n"))
    if operation == 60 { expect overtaken is none }
    expect seen.contains("unfinished: sync")
  })
}

test "at every step of a start, a report tells the ended run from the new one" {
  with_note_file(() => {
    record("begin sync\n")
    operation = each(1..=50)
    (_, seen) = sim.pause_at_file_operation(operation, 1m, () => record(""), _ => headings())
    if operation == 50 { expect seen is none }
    if seen is some(found) {
      ended = "unknown (the notes ended with no shutdown mark)"
      expect found == ["0 runs counted", "Not counted until the next start: {ended}"]
        or found == [
          "1 run counted: 1 unknown",
          "1 x {ended} during sync",
          "Not counted until the next start: still running",
        ]
    }
  })
}
