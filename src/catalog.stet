// Counts ended runs in groups of similar incidents, and keeps a fixed number of examples of them.
import bytes { Bytes }
import ./ending { Cause, Ending }
import ./firmware { Release, Version, max_listed }
import ./notes { Label }
import ./trace { Trace }

// How many examples there's room for. The least of these still has one for each cause.
pub type Capacity = Int where 8 <= it <= 256

// What the incidents of one group have in common.
pub data Signature { ending: Ending, activity: Label? = none }

// `started_at` is none for a run that died before it could write that down.
pub data Example {
  run: Size,
  started_at: Moment? = none,
  firmware: Version? = none,
  trace: Trace = Trace {},
}

pub data Group {
  signature: Signature,
  count: Size,
  last_run: Size,
  first: Example,
  latest: Example? = none,  // This is none if there has been one run, or there's no room.
  // How many of its runs were on each of the catalog's releases, by their positions.
  by_release: [Size; max_listed] = [0; max_listed],
}

pub type Catalog {
  pub readonly capacity: Capacity,
  pub readonly total: Size = 0,
  pub readonly groups: List<Group> = [],
  pub readonly ungrouped: Map<Cause, Size> = Map(),  // These runs found no room for their group.
  pub readonly retired: Map<Cause, Size> = Map(),  // These runs' groups have been removed.
  releases: List<Release> = [],  // Each keeps its position for as long as it's listed.
}
  // Each run is counted in exactly one place.
  claim @total
    == @groups.sum(group => group.count) + @ungrouped.values().sum() + @retired.values().sum()
  // The examples fit in their space.
  claim @groups.size + @groups.count(group => group.latest is not none) <= @capacity
  // There's still a place for each cause that has no group yet.
  claim @groups.size + Cause.all.count(cause => not has_group_for(@groups, cause)) <= @capacity
  // A latest example really is its group's latest run.
  claim every group in @groups {
    if group.latest is some(latest) { latest.run == group.last_run }
  }
  // Four versions at most are listed, and none of them twice.
  // allow(slow-guard): the size is tested first.
  claim @releases.size <= max_listed and every at, release in @releases {
    every earlier in 0..at { @releases[earlier].version != release.version }
  }

pub Catalog is Bytes

pub fn Catalog.new(capacity: Capacity) -> Catalog {
  claim result.total == 0

  Catalog { capacity }
}

// Whether it names the newest unfinished activity, or nothing where none can be blamed.
pub spec fn Signature.blames_fairly(self, evidence: Trace) -> Bool {
  if @ending is :orderly | :low_battery or evidence.is_damaged { return @activity is none }
  newest = evidence.notes.last_where(note => evidence.is_unfinished(note))
  if newest?.event is not some(:begin(label)) { return @activity is none }
  word = label.cut(' ').0
  if @activity is some(name) { name == word } else { word.is_empty() }
}

// An activity's first word names it, and the rest is detail, such as which file was being written.
// A shutdown or a flat battery interrupts whatever is going on, so there the activity is
// incidental. If notes are damaged, any activity's `end` may be among them.
pub fn signature_of(how: Ending, evidence: Trace) -> Signature {
  claim result.ending == how and result.blames_fairly(evidence)

  if how is :orderly | :low_battery or evidence.is_damaged { return Signature { ending: how } }
  unfinished = evidence.unfinished()
  newest = unfinished.last() else return Signature { ending: how }
  Signature { ending: how, activity: Label.of(newest.label.cut(' ').0) }
}

pub fn Catalog.example_count(self) -> Int {
  @groups.size + @groups.count(group => group.latest is not none)
}

// How many runs are counted in a group with this signature.
pub spec fn Catalog.runs_in_group(self, signature: Signature) -> Int {
  @groups.sum(group => if group.signature == signature { group.count } else { 0 })
}

pub spec fn Catalog.runs_without_group(self, cause: Cause) -> Int { @ungrouped.get(cause) else 0 }

pub spec fn Catalog.runs_retired(self, cause: Cause) -> Int { @retired.get(cause) else 0 }

pub spec fn Catalog.runs_with_cause(self, cause: Cause) -> Int {
  @groups.sum(group => if group.signature.ending.cause() == cause { group.count } else { 0 })
    + @runs_without_group(cause)
    + @runs_retired(cause)
}

// Whether the run is kept as an example of a group with this signature.
pub spec fn Catalog.shows(self, signature: Signature, example: Example) -> Bool {
  any group in @groups {
    group.signature == signature and (group.first == example or group.latest == example)
  }
}

// Whether a run has a group or can get one. It can unless every place has a first example, or is
// held for another cause that has none.
pub spec fn Catalog.has_room_for(self, signature: Signature) -> Bool {
  waiting = Cause.all.count(
    cause => cause != signature.ending.cause()
      and every group in @groups { group.signature.ending.cause() != cause }
  )
  @groups.size + waiting < @capacity or any group in @groups { group.signature == signature }
}

pub spec fn Catalog.is_listed(self, version: Str) -> Bool {
  any release in @releases { release.version == version }
}

spec fn Catalog.release_of(self, version: Str) -> Release? {
  @releases.first_where(release => release.version == version)
}

pub spec fn Catalog.runs_on(self, version: Str, cause: Cause) -> Int {
  @release_of(version)?.count_of(cause) else 0
}

// Whether the versions are as they were, but for one more run under its `own` version, if it has
// one.
pub spec fn Catalog.credits(
  self,
  was: Catalog,
  run: Int,
  signature: Signature,
  own: Version?,
) -> Bool {
  is_new = own is some(version) and not was.is_listed(version)
  @releases.size == min(was.releases.size + Int(is_new), 4) and every version: Version {
    is_own = own == version
    if @release_of(version) is some(release) {
      (if is_own { release.last_run == run } else { was.release_of(version) == release })
        and (every cause: Cause {
          release.count_of(cause)
            == was.runs_on(version, cause) + Int(is_own and cause == signature.ending.cause())
        })
        and every at, group in @groups {
          @count_on(group, version)
            == (if at < was.groups.size { was.count_on(was.groups[at], version) } else { 0 })
              + Int(is_own and group.signature == signature)
        }
    } else {
      // A version only leaves the list for a fifth, and only if its last run is the oldest.
      not is_own
        and if was.release_of(version) is some(dropped) {
          is_new
            and was.releases.size == 4
            and was.releases.all(it => dropped.last_run <= it.last_run)
        } else {
          true
        }
    }
  }
}

// Whether a group is as it was, apart from its counts by version.
spec fn Group.is_as(self, was: Group) -> Bool { self == Group { ..was, by_release: @by_release } }

// Returns how many runs of this cause found no room for their group.
pub fn Catalog.ungrouped_count_of(self, cause: Cause) -> Int {
  claim result == @runs_without_group(cause)

  @ungrouped.get(cause) else 0
}

pub fn Catalog.retired_count_of(self, cause: Cause) -> Int {
  claim result == @runs_retired(cause)

  @retired.get(cause) else 0
}

// Returns how many runs ended for this cause, with or without a group.
pub fn Catalog.count_of(self, cause: Cause) -> Int {
  claim result == @runs_with_cause(cause)

  grouped = @groups.filter(group => group.signature.ending.cause() == cause)
  grouped.sum(group => group.count) + @ungrouped_count_of(cause) + @retired_count_of(cause)
}

// Returns the groups with the commonest first, and the orderly shutdowns last.
pub fn Catalog.ranked_groups(self) -> List<Group> {
  @groups.sorted_by(group => (group.signature.ending is :orderly, -Int(group.count)))
}

// Returns the listed versions in order of their last runs, oldest first.
pub fn Catalog.listed(self) -> List<Release> { @releases.sorted_by(release => release.last_run) }

fn Catalog.position_of(self, version: Str) -> Int? {
  @releases.find_where(release => release.version == version)
}

// Returns how many of a group's runs are put down to this version.
fn Catalog.count_on(self, group: Group, version: Str) -> Int {
  if @position_of(version) is some(position) { group.by_release[position] } else { 0 }
}

// Returns a group's counts on the listed versions, in their order, and without the zeros.
pub fn Catalog.versions_of(self, group: Group) -> List<(Version, Int)> {
  @listed()
    .map(release => (copy release.version, @count_on(group, release.version)))
    .filter(((_, count)) => count > 0)
}

fn has_group_for(groups: [Group], cause: Cause) -> Bool {
  groups.any(group => group.signature.ending.cause() == cause)
}

// A place is held for the first group of each cause. Otherwise one failure that strikes during many
// activities could leave no room for the first crash.
fn Catalog.admits_group(self, cause: Cause) -> Bool {
  held = Cause.all.count(other => other != cause and not has_group_for(@groups, other))
  @groups.size + held < @capacity
}

// Frees a place by dropping the least informative second example: that of the orderly shutdowns, or
// else of the group that has been quiet for longest.
fn drop_second_example(edit groups: List<Group>) {
  position = groups.find_min_by(
    group => (group.latest is none, group.signature.ending is not :orderly, group.last_run)
  ) else panic("a full catalog has groups")
  groups[position].latest = none
}

// Whether only the groups' counts by version differ.
spec fn are_as(groups: [Group], were: [Group]) -> Bool {
  groups.size == were.size and every at, was in were { groups[at].is_as(was) }
}

proof fn totals_stay(groups: [Group], were: [Group]) {
  require are_as(groups, were)
  claim groups.sum(group => group.count) == were.sum(group => group.count)
  claim groups.count(group => group.latest is not none)
    == were.count(group => group.latest is not none)
  claim every kind: Signature {
    groups.sum(group => if group.signature == kind { group.count } else { 0 })
      == were.sum(group => if group.signature == kind { group.count } else { 0 })
  }

  claim every cause: Cause {
    groups.sum(group => if group.signature.ending.cause() == cause { group.count } else { 0 })
      == were.sum(group => if group.signature.ending.cause() == cause { group.count } else { 0 })
  }

  if groups.size > 0 {
    totals_stay(groups[..groups.size - 1], were[..were.size - 1])
  }
}

// Lists a version with no counts, in place of the one whose last run is oldest if there's no room.
// Returns its position.
fn Catalog.list(edit self, version: Version, run: Size) -> Int {
  proved require not @is_listed(version)

  release = Release { version, last_run: run }
  var position = @releases.size
  if position < max_listed {
    @releases.push(release)
  } else {
    position = @releases.find_min_by(each => each.last_run) else panic("a full list has versions")
    @releases[position] = release
  }

  for edit group in @groups { group.by_release[position] = 0 }
  position
}

// Puts a run that has just been counted down to its version.
fn Catalog.count_version(edit self, signature: Signature, version: Version) {
  claim @credits(old self, @total, signature, version)
  claim identical(self, Catalog { ..old self, groups: @groups, releases: @releases })
  claim are_as(@groups, old @groups) and @example_count() == old @example_count()
  claim every kind: Signature { @runs_in_group(kind) == (old self).runs_in_group(kind) }
  claim every cause: Cause { @runs_with_cause(cause) == (old self).runs_with_cause(cause) }

  position = @position_of(version) else @list(version, @total)
  @releases[position].last_run = @total
  @releases[position].causes[Int(signature.ending.cause())] += 1
  for edit group in @groups {
    if group.signature == signature { group.by_release[position] += 1 }
  }

  proof totals_stay(@groups, old @groups)
}

// Whether one more run is counted under its cause: in its own group if there was room, and
// otherwise without a group.
pub spec fn Catalog.counts_once(self, was: Catalog, signature: Signature) -> Bool {
  own = signature.ending.cause()
  has_room = was.has_room_for(signature)
  (every kind: Signature {
    @runs_in_group(kind) == was.runs_in_group(kind) + Int(kind == signature and has_room)
  })
    and (every cause: Cause {
      @runs_without_group(cause)
        == was.runs_without_group(cause) + Int(cause == own and not has_room)
    })
    and every cause: Cause {
      @runs_with_cause(cause) == was.runs_with_cause(cause) + Int(cause == own)
    }
}

// Whether every group still has its first example, and all but the run's own have their counts.
// They only give up a latest example to a new group, and only if no place was free.
pub spec fn Catalog.spares_groups(self, was: Catalog, signature: Signature) -> Bool {
  needs_place = was.example_count() >= was.capacity
    and not was.groups.any(group => group.signature == signature)
  @example_count() >= was.example_count()
    and @groups.size >= was.groups.size
    and every at, earlier in was.groups {
      group = @groups[at]
      group.signature == earlier.signature
        and group.first == earlier.first
        and (earlier.signature == signature
          or if needs_place { group.count == earlier.count } else { group.is_as(earlier) })
    }
}

// Whether the run, if it has a group, is that group's last, and is kept as an example if a place
// was free.
pub spec fn Catalog.keeps(self, was: Catalog, signature: Signature, example: Example) -> Bool {
  if not @groups.any(group => group.signature == signature) { return true }
  @ungrouped == was.ungrouped and any group in @groups {
    group.signature == signature
      and group.last_run == @total
      and (was.example_count() == @capacity or group.first == example or group.latest == example)
  }
}

// Whether no example is made up, or moved to another group.
pub spec fn Catalog.gains_only(self, was: Catalog, signature: Signature, example: Example) -> Bool {
  every kind: Signature {
    every kept: Example {
      not @shows(kind, kept) or was.shows(kind, kept) or (kind == signature and kept == example)
    }
  }
}

// Counts the next run. Runs are numbered from 1, and come in order.
pub fn Catalog.add(edit self, signature: Signature, take example: Example) {
  require example.run == @total + 1
  claim @total == old @total + 1 and @capacity == old @capacity

  // The run is counted once, spares the other groups, and has its own example and version.
  claim @counts_once(old self, signature)
  claim @spares_groups(old self, signature)
  claim @keeps(old self, signature, old example)
  claim @gains_only(old self, signature, old example)
  claim @credits(old self, @total, signature, old example.firmware)

  // The first run of each cause gets a group, whatever came before it. This would catch a slip that
  // the code and `has_room_for` shared.
  claim if not has_group_for(old @groups, signature.ending.cause()) {
    @groups.any(group => group.signature == signature and group.first == old example)
  }

  own_version = copy example.firmware
  is_full = @example_count() == @capacity
  cause = signature.ending.cause()
  if @groups.find_where(group => group.signature == signature) is some(position) {
    edit group = @groups[position]
    group.count += 1
    group.last_run = example.run
    if group.latest is not none or not is_full { group.latest = example }
  } else if @admits_group(cause) {
    if is_full { drop_second_example(edit @groups) }
    @groups.push(Group { signature, count: 1, last_run: example.run, first: example })
  } else {
    @ungrouped.get_or_insert(cause, 0) += 1
  }

  @total += 1
  prove @counts_once(old self, signature)
  prove @example_count() >= old @example_count()
  if own_version is some(version) { @count_version(signature, version) }
}

// Each cause takes a place for each of its groups, or one that's held if it has none.
proof fn places_by_cause(groups: [Group]) {
  claim groups.size + Cause.all.count(cause => not has_group_for(groups, cause)) == Cause.all.sum(
    cause => max(groups.count(group => group.signature.ending.cause() == cause), 1)
  )

  prove every cause: Cause {
    has_group_for(groups, cause)
      == (groups.count(group => group.signature.ending.cause() == cause) > 0)
  }

  prove groups.size
    == Cause.all.sum(cause => groups.count(group => group.signature.ending.cause() == cause))
}

// Removes each group whose last run is at most `through`, and returns how many there were.
pub fn Catalog.retire(edit self, through: Int) -> Int {
  // Just those groups go. The others stay whole, and the versions and ungrouped runs as they were.
  claim @groups == (old @groups).filter(group => group.last_run > through)
  claim result == old @groups.size - @groups.size
  claim identical(self, Catalog { ..old self, groups: @groups, retired: @retired })

  // Their runs are tallied as retired, under their own causes.
  claim every cause: Cause { @runs_with_cause(cause) == (old self).runs_with_cause(cause) }

  // Nothing is dropped that an export of the first `through` runs didn't have.
  claim every was in old @groups { was.last_run <= through or @groups.has(was) }

  before = @groups.size
  for at, group in @groups {
    invariant @retired.values().sum()
      == (old @retired).values().sum()
        + @groups[..at].sum(it => if it.last_run > through { 0 } else { it.count })
    invariant every cause: Cause {
      @runs_retired(cause)
        == (old self).runs_retired(cause)
          + @groups[..at].sum(
            it => if it.last_run <= through and it.signature.ending.cause() == cause {
              it.count
            } else {
              0
            }
          )
    }

    if group.last_run > through { continue }
    @retired.get_or_insert(group.signature.ending.cause(), 0) += group.count
  }

  @groups.retain(group => group.last_run > through)
  proof places_by_cause(old @groups)
  proof places_by_cause(@groups)
  prove every cause: Cause {
    @groups.count(it => it.signature.ending.cause() == cause)
      <= (old @groups).count(it => it.signature.ending.cause() == cause)
  }

  prove every cause: Cause {
    (old @groups).sum(it => if it.signature.ending.cause() == cause { it.count } else { 0 })
      == @groups.sum(it => if it.signature.ending.cause() == cause { it.count } else { 0 })
        + (old @groups).sum(
          it => if it.last_run <= through and it.signature.ending.cause() == cause {
            it.count
          } else {
            0
          }
        )
  }

  before - @groups.size
}
