# Reviews

## 2027-01-09, at cfc7aec

One bug was found, and there are nine gaps for the owner to decide on. Each was seen on the page. Every
case begins on a fresh night at 9:00 pm. "The couple" are 2 adults and 1 pet, on foot, for whom stairs
are fine.

### What was tried

- 75 nights of 300 random presses on the built page in Chromium, with splits, outcomes, help by phone,
  changed holds and Undo. After each press, the counts were checked against the log, the slip against
  the hold, and both halves of the slip were followed step by step with a separate timetable. Each
  night was then reloaded. Nothing was wrong, and nothing panicked.
- Double clicks, double taps and Enter twice. Odd counts, such as "7+", "-1", "2.5" and "1200". A hold
  of 999 free beds changed to 20 adults and 20 pets, and undone, with a second tab watching.
- A tab that was frozen, or left and gone back to, while another began the next night. Full storage, and
  a save whose hold and party disagree. All of these behaved.

### Bug: beds that are given back during a call are lost when the call ends

**Input.** St. Brendan's has 3 beds free and holds the couple's 2, and they leave. 2 adults come, on
foot. Press "Try again" on St. Brendan's, say that stairs are fine, and enter 1 bed free. With that call
still on the card, press "They never came" on the couple's row. Then press "Keep them together, and call
on".

**The right answer.** St. Brendan's has 3 beds left, which is enough for the 2 adults. It had 1 besides
the 2 that it held for us, and those 2 have come back. README.md says that "They never came" gives the
beds back, and SPEC.md that beds are subtracted exactly.

**What the page did.** The list said "3 beds left", while the card beside it said "That's 1 bed short"
and offered a split. After the press, St. Brendan's was set aside as "Only 1 bed left", so the party is
sent on past beds that would fit it. The log has "had 1 bed free" a second time, after "We gave 2 beds
back", though it was entered only once.

**A hold loses them too.** St. Brendan's has 5 free and holds the couple's 2, and they leave. For a lone
adult, enter 3 free, and press "They never came". The list says 5 beds left. "They'll hold 1 bed" then
leaves 2, where it should leave 4. Ending the same call with "Skip this place" keeps all 5. The test "no
outcome disturbs the call on the card, or the count that's been entered for it" expects the short count.

### For the owner to decide, worst first

1. **A party keeps the car when its driver drops out.** 2 adults and 1 pet have their own car, and
   Northgate holds 2 beds. The driver goes to a cousin's, so they become 1 adult and 1 pet. The slip
   still says "Drive" and "Leave by 12:41 am", but on foot they'd have to leave by 12:15. Nothing asks
   who has the car, and the travel chip is locked. The ticket asks for both, but this is the harm that
   was mended for splits.
2. **A slow walker who joins is timed at a brisk walk.** St. Brendan's holds the couple's beds, and at
   9:15 pm an adult with a cane joins. The slip arrives at 9:35 pm, and the slow walk can't be ticked.
   For the same three with it ticked, St. Brendan's is "Can't get there in time".
3. **A party that rings from its fallback is timed from the first door.** The couple's slip is for St.
   Brendan's, with Second Wind as its fallback. If both turn them away and they ring at 9:45 pm, "Help
   them now" puts them at St. Brendan's and suggests Second Wind. There's no way to say where they are.
4. **A change of numbers can pick a fallback that's sure to refuse them.** 2 adults on foot say "No,
   someone doesn't" about ID, and The Boathouse holds their beds. A third joins. The fallback changes
   from Northgate to County Night Shelter, with "Needs a check: Photo ID required", though the person
   with no ID is still with them.
5. **Nothing says to replace a slip after a change.** A copy that the party already has keeps the old
   numbers, times and fallback. In item 4 that's a different shelter from the one on the card.
6. **A count is dated when it's saved, and not when it's entered.** Enter 5 beds for Northgate at 9:00
   pm, and press "They've left" at 10:00 pm. It reads "5 beds left as of 10:00 pm". A reload before that
   press loses the count.
7. **A hold can't grow into beds that the place now says it has.** With St. Brendan's last 2 beds held,
   a third adult is refused. Releasing, changing the numbers and calling again works, but the call
   that's suggested is to The Boathouse, and St. Brendan's has to be found under "Set aside".
8. **A place can be out of reach by bus when a further stop would do.** Turned away from The Boathouse
   at 10:00 pm, by "Bus or on foot", the couple are told that Second Wind is "Can't get there in time".
   By bus 7 from Elm St & 4th Ave, they could set out until 10:05 pm.
9. **A party that has no outcome goes with the night.** At 6 am on the page's clock, its row is erased,
   and the notice says only that a new night has begun. That's at most nine hours after the night began,
   whatever the real time is.

## 2027-01-09, at 7eb85f9

A second review of the same code, which looked where the first didn't. Two small bugs were found, and
there are six more gaps for the owner. Each was seen on the released page in Chromium. Cases begin as
above, and the first review's bug and gaps still stand.

### What was tried

- Five older versions of the page were built, and 30 random nights from each were opened in this one.
  The party, its answers, the holds, the counts and the log all came through. Each night was then played
  on and rolled back. The older page read it correctly unless README.md says that it can't.
- A tab of the last version left open beside this one. It couldn't save over a night that it can't read.
- Trying a place again after it said no, didn't answer or was skipped, and then leaving that call.
- The directory's search and sorting, the printed and the copied slip, a screen 320 pixels wide, blocked
  storage, and 401 parties on their way (about 25 ms a press). All of these behaved.

### Bug 1: a place that said no is suggested again, once "Try again" has been pressed on it

**Input.** St. Brendan's says "Not this party" to the couple. Press "Try again" on it, and then "No
answer". Press "+15 min", and end the call to The Boathouse with "They're full".

**The right answer.** St. Brendan's stays set aside, and Second Wind is next. README.md says that a place
that said no "isn't suggested again to that party", though it can be tried by hand. The party is the
same, and the place's last word was no.

**What the page did.** It showed "Call now: St. Brendan's Hall", ahead of seven places that hadn't been
called, with "They have only 5 min to set out". Only the log still says that it refused them.

**No second call is needed.** After the no, press "Try again", then "Call" on The Boathouse, and then
"They're full". St. Brendan's is suggested at once, with "Odds of a bed: likely", also after a reload. The
same happens to a place that was skipped. A place that said no still wasn't made the fallback.

### Bug 2: a night that can't be read is lost with no warning, if the page is on Tonight

**Input.** St. Brendan's has 5 beds free and holds the couple's 2, and they leave. Damage the browser's
save, by cutting it short or by changing `"offered":5` to `"offered":1`. Reload on Tonight. Press "+15
min", and go to The door.

**The right answer.** A warning that the night was lost. README.md says that such a save "is replaced by
a fresh night, with a warning", and a party was on its way to held beds.

**What the page did.** Tonight said "No beds are held just now", with no warning. After "+15 min" The
door had none either, so it's never shown. Directory has none, and a reload on The door does show it.

### For the owner to decide, worst first

10. **A slip still promises beds at a place that has just said it has none.** The couple leave for St.
    Brendan's, and a lone adult's slip for it is on the card. The couple are turned away, "No beds after
    all". The card still says "They have somewhere to sleep", with no hint to ring again. Releasing that
    bed then makes the full place "1 bed left", and it's the next lone adult's first call.
11. **The fallback can need the same check as the first door.** 2 adults on foot choose Tannery Row
    Cabins, would rather not say about ID, and hold 2 beds. The fallback is County Night Shelter, and both
    halves say "Needs a check: Photo ID required". If they're turned away for that, it fails too.
12. **A split can pick a fallback that one of the two is sure to be refused by.** 2 adults on foot say
    "No, someone doesn't" about ID, and split for The Boathouse's 1 bed. ID isn't asked about again, and
    the fallback is County Night Shelter, where together it's Northgate. This is item 4, by another way.
13. **Nothing suggests waiting when nobody picked up.** If all eight of the couple's places don't answer,
    the card has the warming room's slip and a hint to split. "Worth another try" comes only once the
    ten minutes are up, and by then they may have gone.
14. **Setting the device's clock back reopens doors.** At 9:30 pm the couple's card says not to send them
    to St. Brendan's. With the device set back half an hour, it's 9:00 pm and they have a slip again.
15. **A rollback can lose the night for good.** Once a night has an outcome, a page from before parties
    were followed starts afresh, and one press there saves over it. Back on this version the holds and
    the list are gone. A copy is kept aside, but nothing on the page mentions it or can bring it back.
