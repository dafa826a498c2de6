// Words that the claims of several rules use.
part of desk

spec fn Desk.is_together(self) -> Bool {
  @arrival is not some(arrival) or (arrival.is_together() and arrival.party == arrival.everyone)
}

// Someone is being helped, and has no beds yet.
spec fn Desk.is_looking(self) -> Bool {
  @arrival is some(arrival) and arrival.notes.stage is not :held(_)
}

// The place's rules allow them, it hasn't turned them away, and they can get there in time.
spec fn Desk.could_go_to(self, id: PlaceId, now: Minute) -> Bool {
  opaque  // Otherwise a proof reads the whole search here, and runs out of room for `apply`.

  place = id.details()
  @arrival is some(arrival)
    and search_for(arrival, now) is some(search)
    and fit.bar(place, arrival.party, arrival.notes.replies) is none
    and not arrival.turned_away_by().has(id)
    and search.trip_to(place.corner, place.closes) is not none
}

spec fn Desk.reply_to(self, question: Question) -> Reply {
  @arrival?.notes.replies.to(question) else :unasked
}

spec fn Desk.memories(self) -> [Memory] {
  if @arrival is some(arrival) { arrival.memories } else { [] }
}

// What's remembered from before the latest split, which is nothing if anyone has left since.
spec fn Desk.memory(self) -> Memory { @memories().last() else Memory {} }

// The party that the command would start to help by phone.
spec fn Desk.called_back(self, command: Command) -> Stranded? {
  if command is :help(id) { @stranded[try @stranded.find_where(row => row.id == id)] } else { none }
}
