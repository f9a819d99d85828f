// The report for people.
import time
import ./catalog { Catalog, Example, Group }
import ./ending { Cause }
import ./firmware { Version }
import ./snapshot { Snapshot, Uncounted }
import ./trace { Trace }
import ./wording

fn seconds(at: Duration) -> Text { "{at.float_seconds().to_fixed(3)}s" }

fn add_findings(edit out: Text, evidence: Trace) {
  if evidence.is_damaged { out += "    warning: some notes are damaged or missing\n" }
  if evidence.forgotten > 0 {
    out += "    warning: no room for {evidence.forgotten} older unfinished activities\n"
  }

  for activity in evidence.unfinished() {
    out += "    unfinished: {wording.label(activity.label)}, since {seconds(activity.since)}\n"
  }

  if evidence.last_reading() is some(reading) {
    out += "    battery: {wording.of_battery(reading.battery)}, at {seconds(reading.at)}\n"
  }
}

fn add_example(edit out: Text, title: Str, example: Example) {
  out += "  {title}: run {example.run}"
  if example.firmware is some(version) { out += ", firmware {version}" }
  if example.started_at is some(moment) { out += ", started {time.format_ms(moment)}" }
  out += "\n"
  add_findings(edit out, example.trace)

  var expected = 0
  for note in example.trace.notes {
    skipped = note.number - expected
    if skipped > 0 {
      out += "{"...".pad_start(16)}  {skipped.with_noun("note", "notes")} not kept\n"
    }

    out += "{seconds(note.at).pad_start(16)}  {wording.of_event(note.event)}\n"
    expected = note.number + 1
  }
}

fn add_group(edit out: Text, group: Group, versions: [(Version, Int)]) {
  out += "\n{group.count} x {wording.of_ending(group.signature.ending)}"
  if group.signature.activity is some(name) { out += " during {wording.label(name)}" }
  out += "\n"
  if not versions.is_empty() {
    out += "  firmware: {versions.map(((version, count)) => "{count} on {version}").join(", ")}\n"
  }

  add_example(edit out, "first", group.first)
  if group.latest is some(latest) {
    add_example(edit out, "latest", latest)
  } else if group.count > 1 {
    out += "  latest: run {group.last_run}, with no room for its notes\n"
  }
}

fn tally(count_of: fn(Cause) -> Int) -> Text {
  Cause.all
    .filter(cause => count_of(cause) > 0)
    .map(cause => "{count_of(cause)} {cause.name.replace("_", " ")}")
    .join(", ")
}

fn add_uncounted(edit out: Text, uncounted: Uncounted) {
  verdict = if uncounted.ending is some(how) { wording.of_ending(how) } else { "still running" }
  out += "\nNot counted until the next start: {verdict}\n"
  add_example(edit out, "notes", uncounted.example)
  if uncounted.later_starts > 0 {
    out += "  followed by {uncounted.later_starts.with_noun("unfinished start", "unfinished starts")}\n"
  }
}

pub fn render(seen: Snapshot) -> Text {
  counted = seen.catalog
  var out = "{counted.total.with_noun("run", "runs")} counted"
  if counted.total > 0 { out += ": {tally(cause => counted.count_of(cause))}" }
  out += "\n"
  if not counted.ungrouped.is_empty() {
    out += "With no room for a group: {tally(cause => counted.ungrouped_count_of(cause))}\n"
  }

  if not counted.retired.is_empty() {
    out += "Retired: {tally(cause => counted.retired_count_of(cause))}\n"
  }

  for release in counted.listed() {
    causes = tally(cause => release.count_of(cause))
    out += "Firmware {release.version}, last in run {release.last_run}: {causes}\n"
  }

  for group in counted.ranked_groups() { add_group(edit out, group, counted.versions_of(group)) }
  if seen.uncounted is some(uncounted) { add_uncounted(edit out, uncounted) }
  out
}
