// Writes that the disk refuses, blocks that it can't read, and damaged headers.
import exec { Scripts }
import tasks
import server/scenarios {
  power_loss, read_file_bytes, run_command, set_disk_fault, wait, write_file,
}
import ./helpers {
  headings, noted, record_three_runs, report_text, start_recording, wipe_header, with_note_file,
  with_three_failures,
}

with scenarios

test "a note that the disk refused is retried, even if no more come" {
  with_note_file(() => {
    keeper = start_recording("")
    set_disk_fault(:error)
    keeper.type_text("begin flash\n")
    wait(1s)
    set_disk_fault(:ok)
    wait(31s)
    power_loss()
    expect report_text().contains("unfinished: flash")
  })
}

test "a line that's only counted still retries the notes that the disk refused" {
  with_note_file(() => {
    keeper = start_recording("")
    set_disk_fault(:error)
    keeper.type_text("shutdown\n")
    wait(1s)
    set_disk_fault(:ok)
    keeper.type_text("shutdown\n")
    wait(1s)
    power_loss()
    expect noted() == ["shutdown"]
  })
}

test "a block that can't be read stops neither a report nor the program" {
  with_three_failures(each("0", "1", "2", "14", "13", "25", "13 25"), () => {
    before = read_file_bytes("notes")
    reported = run_command("report notes")
    expect reported.exit_code == 0 and reported.stdout.starts_with("2 runs counted: 2 exited\n")
    expect reported.stderr.count("can't be read") == 1
    expect read_file_bytes("notes") == before

    ran = run_command("run notes -- tracker")
    expect ran.exit_code == 0 and Exec.calls.size == 4
    expect ran.stderr == reported.stderr
    expect headings()[0].starts_with("3 runs counted")
  })
}

test "a file whose counts can't be read in either copy is refused, and left as it is" {
  with_three_failures(each("2 14", "0 2 14"), () => {
    before = read_file_bytes("notes")
    command = each("report notes", "record notes", "run notes tracker", "retire notes 2")
    expect run_command(command).exit_code == 125
    expect read_file_bytes("notes") == before and Exec.calls.size == 3
  })
}

test "retire warns of a bad block in the counts and mends it, as a start does" {
  with_three_failures(each("2", "14", "13 25"), () => {
    result = run_command("retire notes 2")
    expect result.stdout == "retired 1 group\n" and result.stderr.count("can't be read") == 1
    write_file("bad", each("2", "14"))
    expect headings()[..2] == ["2 runs counted: 2 exited", "Retired: 2 exited"]
  })
}

test "one flipped bit in the header stops neither a report nor the program" {
  with_three_failures("", () => {
    sound = read_file_bytes("notes") else panic("there's a file")
    var damaged = copy sound
    damaged[22] ^= 1
    write_file("notes", damaged)
    expect run_command("report notes").stdout.starts_with("2 runs counted: 2 exited\n")
    expect run_command("run notes tracker").exit_code == 0 and Exec.calls.size == 4
    expect headings()[0] == "3 runs counted: 3 exited"
  })
}

test "retire warns of a bad header, and goes on" {
  with_three_failures("0", () => {
    result = run_command("retire notes 2")
    expect result.stdout == "retired 1 group\n" and result.stderr.count("its header") == 1
    expect headings()[..2] == ["2 runs counted: 2 exited", "Retired: 2 exited"]
  })
}

test "a header whose sync failed is mended again by the next start" {
  with_note_file(() => {
    wipe_header()
    set_disk_fault(:error_after(4))
    expect run_command("record notes").stderr.contains("the header can't be mended")
    set_disk_fault(:ok)
    expect run_command("record notes").exit_code == 0
    power_loss()
    expect run_command("report notes").stderr == ""
  })
}

test "whatever fails while commands overlap on a bad header, the counted runs are kept" {
  with_note_file(() => {
    record_three_runs()
    wipe_header()
    commands = ["record notes", "report notes", "retire notes 0"]
    _ = simulate(() => tasks.map_index(3, at => run_command(commands[at])))
    expect run_command("record notes").exit_code == 0
    expect headings().has("1 x unknown (the notes ended with no shutdown mark) during sync")
    expect run_command("report notes").stderr == ""
  })
}
