// A file from the release before versions.
import codec
import server/scenarios { read_file_bytes, run_command, write_file }
import ./helpers {
  headings, outline, record, report_text, retire_through, run_exiting_with, wipe_header,
  with_note_file,
}

with scenarios

// The release before versions wrote these bytes at these places, and zeros everywhere else.
const earlier_file: List<(Int, List<Text>)> = [
  (0, ["6c617374776f72647320310a4c8384330a00000083c656cec4d8f4050810"]),
  (4096, ["7625959422000000840764a79d36cb72f30584af2ead42766b1eaac14ae24473796e6319fd0700e0"]),
  (4224, ["ba341e7a1e000000840764a79d36cb72f30584af2ead42766b1eaac1e5d20b19ce0801e00001"]),
  (
    8192,
    [
      "6bd4c7b1ea000000140000000000000084d591dec9c7dbeef8e082ad4241711e4b1ca612a0640650e779d9e7",
      "c46b44c696d86042232b58b005845e3e06642d9691a562c042f001a2053603c636c090d1d745e48307648c77",
      "93f4021e86f4a512a0640683388b36cb4bdd0000a104af2ead42766b1eaac142f00119570600e082c541c570",
      "c142f001e08307648c7793f4011ea4e2a512a0640683388b36cb4bdd0000a104af2ead42766b1eaac142f001",
      "194c0900e00202e082c541c570c142f002e08307648c7793f4031e7e01a612a0640683388b36cb4bdd0000a1",
      "04af2ead42766b1eaac142f00219050500e003010408",
    ],
  ),
  (
    24576,
    [
      "73b04f42ea000000150000000000000084d591dec9c7dbeef8e082ad4241711e4b1ca612a0640650e779d9e7",
      "c46b44c696d86042232b58b005845e3e06642d9691a562c042f001a2053603c636c090d1d745e48307648c77",
      "93f4021e86f4a512a0640683388b36cb4bdd0000a104af2ead42766b1eaac142f00119570600e082c541c570",
      "c142f001e08307648c7793f4011ea4e2a512a0640683388b36cb4bdd0000a104af2ead42766b1eaac142f001",
      "194c0900e00202e082c541c570c142f002e08307648c7793f4031e7e01a612a0640683388b36cb4bdd0000a1",
      "04af2ead42766b1eaac142f00219050500e003010408",
    ],
  ),
]

fn write_earlier_file() {
  var contents = List.filled(40_960, u8(0))
  for (at, lines) in earlier_file {
    part = codec.from_hex(lines.join("")) else panic("it's hex")
    contents[at..at + part.size].copy_from(part)
  }

  write_file("notes", contents)
}

test "an earlier release's file gets versions in place, and keeps all that it had" {
  with_note_file(() => {
    write_earlier_file()
    for _ in 0..2 { run_exiting_with(1, "--firmware 2.0") }
    expect read_file_bytes("notes")?.size == 40_960
    expect outline() == """
      6 runs counted: 1 crashed, 5 exited
      With no room for a group: 1 exited
      Firmware 2.0, last in run 6: 1 exited

      3 x exited with 1
        firmware: 1 on 2.0
        first: run 1
        latest: run 6, firmware 2.0

      1 x exited with 2
        first: run 3

      1 x crashed with SIGSEGV during sync
        first: run 5

      Not counted until the next start: exited with 1
        notes: run 7, firmware 2.0
      """
  })
}

test "an earlier release's groups can be retired" {
  with_note_file(() => {
    write_earlier_file()
    before = report_text()
    expect retire_through(2) == "retired 1 group\n"
    expect headings()[2] == "Retired: 2 exited"
    expect report_text().cut_text("1 x exited with 2").1 == before.cut_text("1 x exited with 2").1
  })
}

test "an earlier release's file can lose its header from its next start on" {
  with_note_file(() => {
    write_earlier_file()
    is_started = each(false, true)
    if is_started { record("") }
    before = report_text()
    wipe_header()
    reported = run_command("report notes")
    expect if is_started { reported.stdout == before } else { reported.exit_code == 125 }
  })
}
