// What ties a Streak's notes to all that it was given.
part of streak

// What somebody who reads every note takes to have happened.
spec data Account {
  events: List<Event> = [],
  latest: Event? = none,  // the latest note that isn't a count
  shown: Int = 0,         // how many times in a row that's said to have come
}

spec fn copies(event: Event?, count: Int) -> List<Event> {
  if event is some(line) and count > 0 { range_list(0, count).map(_ => line) } else { [] }
}

spec fn Account.followed_by(self, note: Event) -> Account {
  if note is :repeated(count) {
    Account { ..self, events: @events + copies(@latest, count - @shown), shown: count }
  } else {
    Account { events: @events + [note], latest: note, shown: 1 }
  }
}

spec fn Account.followed_by_all(self, due: [Event]) -> Account {
  last = due.last() else return self
  @followed_by_all(due[..due.size - 1]).followed_by(last)
}

// The counts that are noted while a streak goes on, and 1.
spec fn is_power_of_ten(count: Int) -> Bool {
  count == 1 or (count >= 10 and count % 10 == 0 and is_power_of_ten(count / 10))
}
