// Requests to stop, and their grace. test/run.sh has more about `run`, since a simulated child
// can't crash or write to descriptor 3.
import exec { Script, Scripts }
import server/scenarios { run_command, start_command, wait }
import ./helpers { Seconds, headings, record, report_text, start_recording, with_note_file }

with scenarios

test "after SIGTERM, record waits for the shutdown mark, but not forever" {
  with_note_file(() => {
    keeper = start_recording("")
    keeper.signal(:term)
    wait(5s)
    keeper.type_text("shutdown\n")
    expect keeper.wait_for_exit(4s) is none
    expect keeper.wait_for_exit(2s) == 143
    expect report_text().contains("asked to stop by SIGTERM")
    expect headings().last() == "Not counted until the next start: orderly shutdown"
  })
}

test "run passes on the program's exit code, and a request to stop" {
  with_note_file(() => {
    Exec.register("quitter", Script { code: 3 })
    Exec.register("sleeper", Script { steps: [:sleep(1h)] })
    expect run_command("run notes -- quitter --flag").exit_code == 3

    keeper = start_command("run notes sleeper")
    wait(1m)
    keeper.signal(:term)
    expect keeper.wait_for_exit(1s) == 143
    record("")
    expect headings()[0] == "2 runs counted: 1 orderly, 1 exited"
  })
}

test "a request to stop that was ignored doesn't make a much later exit orderly" {
  with_note_file(() => {
    Exec.register("stubborn", Script { steps: [:sleep(121s)], ignores_signals: true })
    keeper = start_command("run notes stubborn")
    wait(1s)
    keeper.signal(:term)
    expect keeper.wait_for_exit(3m) == 0
    expect headings().last() == "Not counted until the next start: exited with 0"
    expect report_text().contains("asked to stop by SIGTERM")
  })
}

// Requests come on whole seconds and the exit half a second after one, so there are no ties.
type Requests = List<(Seconds, Request)> where it.size <= 4
type Request = term | int | hup

test "an exit is orderly just if it's clean, and the latest request to stop still stands" (
  requests: Requests,
  last_gap: Seconds,
  is_clean: Bool,
  grace: Seconds?,
) {
  with_note_file(() => {
    lifetime = 1s * (requests.sum(((gap, _)) => gap) + last_gap) - 500ms
    code = if is_clean { 0 } else { 1 }
    Exec.register("stubborn", Script { code, steps: [:sleep(lifetime)], ignores_signals: true })
    option = if grace is some(seconds) { "--grace {seconds}s " } else { "" }
    keeper = start_command("run notes {option}stubborn")
    var now = 0s, asked_at: Duration? = none
    for (gap, request) in requests {
      wait(1s * gap)
      now += 1s * gap
      keeper.signal(match request {
        :term => :term
        :int => :int
        :hup => :hup
      })

      if request is not :hup { asked_at = now }
    }

    expect keeper.wait_for_exit(4m) == code
    is_orderly = is_clean and asked_at is some(at) and lifetime - at <= 1s * (grace else 90)
    verdict = if is_orderly { "orderly shutdown" } else { "exited with {code}" }
    expect headings().last() == "Not counted until the next start: {verdict}"
    expect report_text().count("asked to stop") == requests.count(((_, it)) => it is not :hup)
  })
}
