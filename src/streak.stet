// Counts a line that comes over and over, so that it neither wears the flash nor fills the slots.
import ./notes { Event }

part proofs/streak

pub type Streak {
  line: Event? = none,  // This is none unless the latest note, apart from counts, is a line's.
  count: Size = 0,      // how many times the line has come
  noted: Size = 0,      // how many of those the notes show

  // These are all the events that it has been given, and what the notes that it returned say.
  given: ProofOnly<List<Event>> = proof_only([]),
  told: ProofOnly<Account> = proof_only(Account {}),
}
  claim if @line is some(line) {
    is_power_of_ten(@noted)
      and @noted <= @count < 10 * @noted
      and @told.latest == line
      and @told.shown == @noted
  } else {
    @count == 0 and @noted == 0
  }

  // The notes never say more than happened, and only leave out a streak's latest lines.
  claim @given == @told.events + copies(@line, @count - @noted)

pub fn Streak.new() -> Streak {
  claim result.given.is_empty() and result.told == Account {}

  Streak {}
}

// Ends the streak with an event that isn't part of it, and returns what has to be noted.
pub fn Streak.interrupt(edit self, event: Event) -> List<Event> {
  require event is not :repeated(_)
  claim @given == old @given + [event] and @told == (old @told).followed_by_all(result)

  // The final count is exact, and comes before the event, which may be how the run ended.
  claim @told.events == @given and @line is none
  claim result
    == if old @count <= 1 or is_power_of_ten(old @count) {
      [event]
    } else {
      [Event.repeated(old @count), event]
    }

  due: List<Event> = if @count > @noted { [:repeated(@count), event] } else { [event] }
  self = Streak {
    given: proof_only(@given + [event]),
    told: proof_only(@told.followed_by_all(due)),
  }

  due
}

// Returns what has to be noted for one of the program's lines. One that `needs_note` begins a new
// streak, even if it's a repeat.
pub fn Streak.add_line(edit self, line: Event, needs_note: Bool) -> List<Event> {
  require line is not :repeated(_)
  proved require line is not :battery(_)  // A reading is never counted, so it has to `interrupt`.
  claim @given == old @given + [line] and @told == (old @told).followed_by_all(result)

  // A repeat gets no note, but its count does at each power of ten. Any other line gets one, after
  // an exact final count.
  claim @line == line
  claim if old @line == line and not needs_note {
    @count == old @count + 1
      and if is_power_of_ten(@count) {
        result == [Event.repeated(@count)]
      } else {
        result.is_empty()
      }
  } else {
    @count == 1 and result.last() == line and @told.events == @given
  }

  if needs_note or @line != line {
    due = @interrupt(line)
    (@line, @count, @noted) = (line, 1, 1)
    return due
  }

  @given = proof_only(@given + [line])
  @count += 1
  if @count < 10 * @noted { return [] }
  @noted = @count
  @told = proof_only(@told.followed_by(:repeated(@count)))
  [:repeated(@count)]
}
