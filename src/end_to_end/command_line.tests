// The command line: which words are the keeper's, which are its program's, and which are refused.
import exec { Script, Scripts }
import shlex
import server/scenarios {
  CommandResult, check_all_or_nothing, read_file_bytes, run_command, write_file,
}
import ../main { with_machine }
import ./helpers { headings, with_note_file }

with scenarios

test "init reserves the space, and never replaces a file" {
  with_machine(() => {
    expect run_command("init notes") == CommandResult { stdout: "reserved 106496 bytes\n" }
    before = read_file_bytes("notes")
    expect before?.size == 106_496
    expect run_command("init notes --slots 16").exit_code == 125
    expect read_file_bytes("notes") == before
    expect run_command("init other --slots 15").exit_code == 2
  })
}

test "init is all or nothing" {
  with_machine(() => check_all_or_nothing("init notes --slots 16", reads: ["report notes"]))
}

test "report reads a new file, and refuses any other kind" {
  with_machine(() => {
    _ = run_command("init notes")
    expect run_command("report notes") == CommandResult { stdout: "0 runs counted\n" }
    expect run_command("report --json notes").stdout.trim()
      == `{"runs":0,"causes":{},"groups":[],"ungrouped":{}}`
    write_file("letter", "hello")
    expect run_command("report letter")
      == CommandResult { exit_code: 125, stderr: "lastwords: \"letter\": it isn't a note file\n" }
    expect run_command("report missing").exit_code == 125
    expect run_command(each("report ''", "report -", "record notes --battery=")).exit_code == 2
  })
}

test "run's grace has to be a length of time" {
  with_note_file(() => {
    refused = run_command("run notes --grace soon -- echo ran")
    expect refused.exit_code == 2 and refused.stderr.contains("grace")
  })
}

test "run leaves its program's arguments alone" {
  with_note_file(() => {
    Exec.register("echo", Script {})
    expect run_command("run notes echo --battery x y") == CommandResult {}
    expect run_command("run notes echo --battery x --grace 1s -- --help y") == CommandResult {}
    expect Exec.calls.map(words => words.join(" "))
      == ["echo --battery x y", "echo --battery x --grace 1s -- --help y"]
  })
}

const tricky_words: List<Text> = [
  "--", "--help", "-h", "--battery", "--grace", "--grace=1s", "--other", "-", "-3", "", "a b",
  "run", "--firmware",
]

type Picks = List<u8> where it.size <= 6

test "whatever comes after the program's name is the program's" (picks: Picks) {
  with_note_file(() => {
    Exec.register("tracker", Script {})
    words = ["tracker"].map(it => Text(it))
      + picks.map(pick => tricky_words[Int(pick) % tricky_words.size])
    starts = [
      "run notes",
      "run notes --",
      "run -- notes",
      "run --grace 1s notes",
      "run notes --grace=1s",
      "run notes --battery tracker --grace 1s",
      "run notes --grace 1s --",
      "run notes --firmware tracker",
      "run --firmware -- notes",
      "run notes --firmware -- --",
    ]

    for start in starts {
      expect run_command("{start} {shlex.join(words)}").exit_code == 0
    }

    expect Exec.calls == List.filled(starts.size, words)
  })
}

test "whatever comes before the program's name is the keeper's" {
  with_note_file(() => {
    expect run_command("run notes --help tracker").stdout.contains("--grace")
    wrong = each("run notes", "run notes --", "run notes --other tracker", "run notes --grace")
    expect run_command(wrong).exit_code == 2
    expect run_command("run notes --grace soon tracker --help").exit_code == 2
    expect Exec.calls.is_empty()
  })
}

test "no file that the program's arguments name is changed" {
  with_note_file(() => {
    Exec.register("tracker", Script {})
    expect run_command("init other").exit_code == 0
    before = read_file_bytes("other")
    start = each("run notes", "run --firmware other notes", "run -- notes")
    expect run_command("{start} tracker other --battery=notes run other") == CommandResult {}
    expect read_file_bytes("other") == before
    expect headings().last() == "Not counted until the next start: exited with 0"
  })
}

test "run and record have the same options, but each has its own grace" {
  with_machine(() => {
    (command, grace) = each(
      ("run", "how long after SIGTERM or SIGINT a clean exit counts as orderly (90s by default)"),
      ("record", "how long to read on after SIGTERM or SIGINT (10s by default)"),
    )

    expect run_command("{command} --help").stdout.lines()[2..] == [
      "  --battery FOLDER    a folder in /sys/class/power_supply to take readings from",
      "  --grace TIME        {grace}",
      "  --firmware VERSION  the version to count this run under",
      "  -h, --help",
    ]
  })
}
