# Reviews

## 2027-01-09, at cfc7aec

One bug was found, and there are nine gaps for the owner to decide on. Each was seen on the page. Every
case begins on a fresh night at 9:00 pm. "The couple" are 2 adults and 1 pet, on foot, for whom stairs
are fine.

### What was tried

- 75 nights of 300 random presses on the built page in Chromium, with splits, outcomes, help by phone,
  changed holds and Undo. After each press, the counts were checked against the log, the slip against
  the hold, and both halves of the slip were followed step by step with a separate timetable. Each
  night was then reloaded. Nothing was wrong, and nothing panicked.
- Double clicks, double taps and Enter twice. Odd counts, such as "7+", "-1", "2.5" and "1200". A hold
  of 999 free beds changed to 20 adults and 20 pets, and undone, with a second tab watching.
- A tab that was frozen, or left and gone back to, while another began the next night. Full storage, and
  a save whose hold and party disagree. All of these behaved.

### Bug: beds that are given back during a call are lost when the call ends

**Input.** St. Brendan's has 3 beds free and holds the couple's 2, and they leave. 2 adults come, on
foot. Press "Try again" on St. Brendan's, say that stairs are fine, and enter 1 bed free. With that call
still on the card, press "They never came" on the couple's row. Then press "Keep them together, and call
on".

**The right answer.** St. Brendan's has 3 beds left, which is enough for the 2 adults. It had 1 besides
the 2 that it held for us, and those 2 have come back. README.md says that "They never came" gives the
beds back, and SPEC.md that beds are subtracted exactly.

**What the page did.** The list said "3 beds left", while the card beside it said "That's 1 bed short"
and offered a split. After the press, St. Brendan's was set aside as "Only 1 bed left", so the party is
sent on past beds that would fit it. The log has "had 1 bed free" a second time, after "We gave 2 beds
back", though it was entered only once.

**A hold loses them too.** St. Brendan's has 5 free and holds the couple's 2, and they leave. For a lone
adult, enter 3 free, and press "They never came". The list says 5 beds left. "They'll hold 1 bed" then
leaves 2, where it should leave 4. Ending the same call with "Skip this place" keeps all 5. The test "no
outcome disturbs the call on the card, or the count that's been entered for it" expects the short count.

### For the owner to decide, worst first

1. **A party keeps the car when its driver drops out.** 2 adults and 1 pet have their own car, and
   Northgate holds 2 beds. The driver goes to a cousin's, so they become 1 adult and 1 pet. The slip
   still says "Drive" and "Leave by 12:41 am", but on foot they'd have to leave by 12:15. Nothing asks
   who has the car, and the travel chip is locked. The ticket asks for both, but this is the harm that
   was mended for splits.
2. **A slow walker who joins is timed at a brisk walk.** St. Brendan's holds the couple's beds, and at
   9:15 pm an adult with a cane joins. The slip arrives at 9:35 pm, and the slow walk can't be ticked.
   For the same three with it ticked, St. Brendan's is "Can't get there in time".
3. **A party that rings from its fallback is timed from the first door.** The couple's slip is for St.
   Brendan's, with Second Wind as its fallback. If both turn them away and they ring at 9:45 pm, "Help
   them now" puts them at St. Brendan's and suggests Second Wind. There's no way to say where they are.
4. **A change of numbers can pick a fallback that's sure to refuse them.** 2 adults on foot say "No,
   someone doesn't" about ID, and The Boathouse holds their beds. A third joins. The fallback changes
   from Northgate to County Night Shelter, with "Needs a check: Photo ID required", though the person
   with no ID is still with them.
5. **Nothing says to replace a slip after a change.** A copy that the party already has keeps the old
   numbers, times and fallback. In item 4 that's a different shelter from the one on the card.
6. **A count is dated when it's saved, and not when it's entered.** Enter 5 beds for Northgate at 9:00
   pm, and press "They've left" at 10:00 pm. It reads "5 beds left as of 10:00 pm". A reload before that
   press loses the count.
7. **A hold can't grow into beds that the place now says it has.** With St. Brendan's last 2 beds held,
   a third adult is refused. Releasing, changing the numbers and calling again works, but the call
   that's suggested is to The Boathouse, and St. Brendan's has to be found under "Set aside".
8. **A place can be out of reach by bus when a further stop would do.** Turned away from The Boathouse
   at 10:00 pm, by "Bus or on foot", the couple are told that Second Wind is "Can't get there in time".
   By bus 7 from Elm St & 4th Ave, they could set out until 10:05 pm.
9. **A party that has no outcome goes with the night.** At 6 am on the page's clock, its row is erased,
   and the notice says only that a new night has begun. That's at most nine hours after the night began,
   whatever the real time is.
