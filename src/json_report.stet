// The report for programs. It has its own types, so that what's saved can change without it.
import json { Json }
import ./catalog { Example, Group }
import ./ending { Cause, Ending }
import ./firmware { Release, Version }
import ./notes { Battery, Event, Note }
import ./snapshot { Snapshot, Uncounted }
import ./wording

data Report is Json {
  runs: Int,
  causes: Map<Text, Int>,
  groups: List<GroupView>,
  ungrouped: Map<Text, Int>,
  retired: Map<Text, Int>?,
  firmware: List<ReleaseView>?,
  uncounted: UncountedView?,
}

data ReleaseView { version: Text, last_run: Int, causes: Map<Text, Int> }

data GroupView {
  ending: EndingView,
  activity: Text?,
  count: Int,
  last_run: Int,
  firmware: Map<Text, Int>?,
  first: ExampleView,
  latest: ExampleView?,
}

data EndingView { cause: Cause, signal: Text? = none, code: u8? = none, doubt: Text? = none }

data UncountedView {
  is_running: Bool,
  ending: EndingView?,
  later_starts: Int,
  example: ExampleView,
}

data ExampleView {
  run: Int,
  firmware: Text?,
  started_at: Moment?,
  is_damaged: Bool,
  forgotten_activities: Int,
  unfinished: List<ActivityView>,
  battery: Battery?,
  notes: List<NoteView>,
}

data ActivityView { label: Text, since_ms: Int }

data NoteView {
  number: Int,
  at_ms: Int,
  kind: Text,
  text: Text? = none,
  battery: Battery? = none,
  signal: Text? = none,
  code: u8? = none,
  count: Int? = none,
}

fn ending_view(how: Ending) -> EndingView {
  cause = how.cause()
  match how {
    :crashed(signal) | :killed(signal) => EndingView { cause, signal: wording.signal(signal) }
    :exited(code) => EndingView { cause, code }
    :unknown(doubt) => EndingView { cause, doubt: doubt.name }
    :orderly | :not_started | :low_battery => EndingView { cause }
  }
}

table kind_of(event: Event) -> Str {
  :begin(_)          => "begin"
  :end(_)            => "end"
  :remark(_)         => "note"
  :unrecognized(_)   => "unrecognized"
  :battery(_)        => "battery"
  :shutdown          => "shutdown"
  :reading_expired   => "reading_expired"
  :stop_requested(_) => "stop_requested"
  :exited(_)         => "exited"
  :killed(_)         => "killed"
  :not_started       => "not_started"
  :input_ended       => "input_ended"
  :repeated(_)       => "repeated"
}

fn note_view(note: Note) -> NoteView {
  var view = NoteView { number: note.number, at_ms: note.at.ms(), kind: kind_of(note.event) }
  match note.event {
    :begin(text) | :end(text) | :remark(text) | :unrecognized(text) => view.text = text
    :battery(battery) => view.battery = battery
    :stop_requested(signal) | :killed(signal) => view.signal = wording.signal(signal)
    :exited(code) => view.code = code
    :repeated(count) => view.count = count
    :shutdown | :reading_expired | :not_started | :input_ended => {}
  }

  view
}

fn example_view(example: Example) -> ExampleView {
  evidence = example.trace
  ExampleView {
    run: example.run,
    firmware: example.firmware,
    started_at: example.started_at,
    is_damaged: evidence.is_damaged,
    forgotten_activities: evidence.forgotten,
    unfinished: evidence.unfinished()
      .map(it => ActivityView { label: it.label, since_ms: it.since.ms() }),
    battery: evidence.last_reading()?.battery,
    notes: evidence.notes.map(note_view),
  }
}

fn group_view(group: Group, versions: [(Version, Int)]) -> GroupView {
  counts = Map.of(versions, ((version, count)) => (Text(version), count))
  GroupView {
    ending: ending_view(group.signature.ending),
    activity: group.signature.activity,
    count: group.count,
    last_run: group.last_run,
    firmware: if counts.is_empty() { none } else { counts },
    first: example_view(group.first),
    latest: group.latest.map(example_view),
  }
}

fn uncounted_view(uncounted: Uncounted) -> UncountedView {
  UncountedView {
    is_running: uncounted.ending is none,
    ending: uncounted.ending.map(ending_view),
    later_starts: uncounted.later_starts,
    example: example_view(uncounted.example),
  }
}

// Leaves out the causes that no run had.
fn tally(count_of: fn(Cause) -> Int) -> Map<Text, Int> {
  var counts = Map<Text, Int>()
  for cause in Cause.all {
    if count_of(cause) > 0 { counts[cause.name] = count_of(cause) }
  }

  counts
}

fn release_view(release: Release) -> ReleaseView {
  ReleaseView {
    version: release.version,
    last_run: release.last_run,
    causes: tally(cause => release.count_of(cause)),
  }
}

// Returns one line, so that the reports of many devices can go in one file.
pub fn render(seen: Snapshot) -> Text {
  counted = seen.catalog
  retired = tally(cause => counted.retired_count_of(cause))
  releases = counted.listed().map(release_view)
  report = Report {
    runs: counted.total,
    causes: tally(cause => counted.count_of(cause)),
    groups: counted.ranked_groups().map(group => group_view(group, counted.versions_of(group))),
    ungrouped: tally(cause => counted.ungrouped_count_of(cause)),
    retired: if retired.is_empty() { none } else { retired },
    firmware: if releases.is_empty() { none } else { releases },
    uncounted: seen.uncounted.map(uncounted_view),
  }

  "{json.encode(report)}\n"
}
