// Counts a line that comes over and over, so that it neither wears the flash nor fills the slots.
import ./notes { Event }

pub type Streak {
  line: Event? = none,  // This is none unless the latest note, apart from counts, is a line's.
  count: Size = 0,      // how many times the line has come
  noted: Size = 0,      // how many of those the notes show
}

pub fn Streak.new() -> Streak { Streak {} }

// Returns the final count, unless the notes already show it, and then the event.
fn Streak.notes_to_end_with(self, event: Event) -> List<Event> {
  if @count > @noted { [:repeated(@count), event] } else { [event] }
}

// Returns what has to be noted for one of the program's lines. One that `needs_note` begins a new
// streak, even if it's a repeat.
pub fn Streak.add_line(edit self, line: Event, needs_note: Bool) -> List<Event> {
  if needs_note or line is :battery(_) or @line != line {
    due = @notes_to_end_with(line)
    (@line, @count, @noted) = (line, 1, 1)
    return due
  }

  @count += 1
  if @count < 10 * @noted { return [] }
  @noted = @count
  [:repeated(@count)]
}

// Returns what has to be noted for one of the keeper's own events, which is never part of a streak.
pub fn Streak.interrupt(edit self, event: Event) -> List<Event> {
  due = @notes_to_end_with(event)
  (@line, @count, @noted) = (none, 0, 0)
  due
}
