// When the box for a slow walk starts ticked. Trips are timed by `Travel.is_slow` alone, which is
// that box as the coordinator left it. What can change it in an open form is in party_form.stet.
part of arrival

// What's known of a party's pace, which outlasts the way of traveling that it came with. It's brisk
// only for people who left without the slow walk, and were then turned away.
type Pace = unknown | brisk | slow

// Whether the box starts ticked, on any card that has it.
pub fn Arrival.starts_slow(self) -> Bool {
  claim result
    == (@has_slow_walker()
      or (@notes.travel is none and @party.children > 0 and not @notes.left_briskly))

  if @notes.travel is some(way) { return way.is_slow }
  match @pace() {
    :slow => true
    :brisk => false
    :unknown => is_assumed_slow(@party)
  }
}

pub fn is_assumed_slow(party: Party) -> Bool { party.children > 0 }

// Someone who can't take the stairs shouldn't be timed at a brisk walk.
fn Arrival.slow_down_for(edit self, reply: Reply) {
  if reply == :told(:step_free) and edit @notes.travel is some(way) { way.is_slow = true }
}

// What's carried over to a party that's helped by phone.
fn pace_on_leaving(past: Past) -> Pace {
  if past.is_slow { :slow } else { :brisk }
}

// What's carried over a split or a rejoin. Any group may have the slow walker in it, but a brisk
// walk was known only of the people who left.
fn Arrival.pace_of_new_group(self) -> Pace {
  if @pace() == :slow { :slow } else { :unknown }
}

// What's carried over a change of numbers. Unticking the box there says that nobody is slow.
fn Arrival.pace_on_recount(self, has_same_people: Bool, way: Travel?) -> Pace {
  if @notes.travel?.is_slow == true and way?.is_slow == false { return :unknown }
  if has_same_people { @pace() } else { @pace_of_new_group() }
}

// The pace that was carried over, unless they've since said that they're slow.
fn Arrival.pace(self) -> Pace {
  is_slow_now = @notes.travel?.is_slow == true or @notes.replies.to(:stairs) == :told(:step_free)
  if is_slow_now or @was_slow { return :slow }
  if @notes.left_briskly { :brisk } else { :unknown }
}

// A pace is saved as two flags, since that's how older pages write it and read it.
fn Arrival.carry_over(edit self, pace: Pace) {
  @was_slow = pace == :slow
  @notes.left_briskly = pace == :brisk
}

// For claims: they're timed slowly, or will be unless that's unticked, whichever group the children
// are in.
pub spec fn Arrival.has_slow_walker(self) -> Bool {
  @notes.travel?.is_slow else (@notes.replies.to(:stairs) == :told(:step_free) or @was_slow)
}
