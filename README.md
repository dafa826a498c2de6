# Who to Call for a Bed

It's nine at night, the shelter is full, and a couple with a dog is at the door. This page tells the
shelter's coordinator who to phone, one call at a time, and asks the party as little as it can. It ends
with a slip that has directions and a fallback. It then follows the party until they're in, and remembers
what each place said for the next arrival.

The town, its shelters and their numbers are made up, so don't use it to find a real bed.

## Running it

The page is written in Stet, and has no server. It needs Node 22.15 or later to run on your machine.

    stet run --watch    # serves it at http://127.0.0.1:8080
    stet test           # runs the tests
    stet prove          # proves the claims
    stet release        # writes the site to site/dist

The page's clock starts at 9:00 pm, and the couple are already filled in. Nobody will pick up the phone, so
you decide what each place says. Do this by 9:15 pm, since the best call changes as doors close:

1. Press **Find 2 beds**, then **On foot**, and then **Yes, stairs are fine**.
2. The card says to call St. Brendan's Hall. Press **5** under "Beds free", and then **They'll hold 2 beds**.
3. Their slip is now on the card. Press **Copy as a message**, which gives this:

```
St. Brendan's Hall, Birch St & 3rd Ave · 555-0114
2 beds held for 2 adults and 1 pet.
Leave by 9:20 pm. Intake closes at 9:45 pm.
1. Go 2 blocks west on Elm St to 3rd Ave.
2. Go 3 blocks north on 3rd Ave to Birch St.
3. Use the red door beside the church, and go up one flight.
If you're turned away, call Lantern House on 555-0104.

If that falls through: Second Wind, Alder St & 4th Ave · 555-0108
No bed is held, so call first. It's 8 min on foot from the first door. Set out by 10:47 pm, as it closes at 11:00 pm.
1. Go 1 block east on Birch St to 4th Ave.
2. Go 1 block north on 4th Ave to Alder St.
3. Go in through the old bakery's front door.
Needs a check: Sober house.

If you're stuck, call the night outreach van on 555-0199.
```

To change an answer, press its chip above the card, or use **Undo**. **Tonight** has the log and the held
beds, and can start a new night. **Directory** lists every place, and **+15 min** skips the clock ahead.

## What is proved, and what is only tested

These are proved, whatever the coordinator does:

- **Nobody is sent somewhere they can't reach in time.** A call is suggested, beds are held and a slip is
  written only for a trip that ends at least five minutes before intake closes. Setting out at "Leave by"
  still leaves time for the fallback. Nobody is sent back to a place that turned them away.
- **A declined question never rules a place out,** and that place's rule is listed as needing a check.
  Nobody is put down as having said something that they didn't say.
- **Beds are counted exactly.** A hold is for just the party on the slip, and never for more beds than were
  offered. Its beds come back at most once, and never after check-in. Making, changing or ending it changes
  no other hold, and no other place's count.
- **A party is split only by choice,** from the split dialog, and nobody is lost or counted twice. A rejoin
  brings back no answer that has since been changed.
- **Everyone who leaves for held beds stays listed** until exactly one outcome is recorded, and everyone
  who's turned away stays listed until they're helped.
- **When a call ends with no beds, the next is the best that's left,** and a call stays on the card as the
  rules below say. A place that's "Not for this party" is their call only if it's chosen by hand.
- **Trips are timed as the party said that it travels.** No step gives a group a car that it wasn't said to
  have, and the group that's being helped keeps its slow walk through a split or a rejoin.

The proofs take the speeds and the bus timetable as given, and stop before a slip is put into words. A test
follows those words with its own speeds and timetable, for each place, way of traveling and minute.

The rest is only tested. That includes all that the page draws, that each button gives the right command,
the count on a call's card, a car that leaves with its driver, the call that's suggested when a first answer
rules a place out, the warnings and hints, the clock, saving, Undo and tabs. The proofs cover only steps
that don't crash, and it's only tested that none does. The proof that only the dialog can split a party
rests on an experimental part of Stet.

## The rules

### Calls

- A place is worth a call if its rules allow the party, and they can get there five minutes before intake
  closes. It isn't if it turned them away, is marked "Not for this party", is known to have too few beds, or
  didn't answer in the last ten minutes. In those last three cases, it can still be tried by hand.
- Calls favor places that are likely to have beds, are near, and will soon be out of reach. The chances are
  invented.
- A call stays on the card until it's ended, another is chosen or the party rejoins, so a better one may be
  second in the list. A new answer or a split moves it on only if the party then can't go there.
- A place is marked "Not for this party" if it says no, or if it's skipped or its beds are released while the
  party could have gone there. Trying it by hand is for one call, and doesn't lift the mark. A split or a
  change of numbers makes a new party, which has no marks.
- A personal question is asked only when the next place has a rule about it. If they'd rather not say, it
  isn't asked again, and the rule needs a check on the call, the list and the slip.

### Counts of beds

- A count is a whole number from 0 to 999, and the card says so if anything else is typed. It leaves out the
  beds that are already held for us. "They're full" is a count of none.
- A hold takes a bed for each adult and child, and none for a pet.
- A count that's entered is saved when the call ends, an answer changes or the party splits or leaves. "No
  answer" drops it, and "They're full" replaces it. It never carries over to another call.
- Another party's outcome leaves the count on the card, and saves it first if it changes that place's beds.
  The count goes up by any beds that come back there, even past 999, and "No beds after all" clears it. Undo
  takes that back, but leaves alone a count that was entered after the outcome.

### Trips and slips

- Every route is by a means that the party has, with at most 45 minutes on foot. A trip by bus uses one line,
  between the stops that are nearest to its two ends. Pets may ride.
- A call's "In reach until" is for any route. A slip's "Leave by" is for the route that it describes, so it
  may be earlier. Once it's too late to set out, the card asks whether they've left.
- The slow walk starts ticked if the party has children, needs a step-free place, or was slow before it
  split or rejoined. A party that's helped by phone starts with the pace that it left with, and a brisk one
  lasts only while the same people are together. Saying "step-free" ticks the box, and taking that back
  doesn't untick it. Adding a first child in the form ticks it too, and taking that child off again takes
  back the tick. The coordinator can untick it, and if that's done in the form, the earlier slow walk
  is forgotten.
- The fallback is the likeliest other shelter that would be worth a call if they left at "Leave by" and
  spent ten minutes at the first door. It's never a place that was marked for them, even before a split or a
  change of numbers. No bed is held there. If there's no such shelter it's the warming room, and if that's
  out of reach too, the slip has only the outreach van's number.
- If no beds turn up, the slip is for the warming room, and the card says whether a taxi, another try or a
  split might help. The hint about a split counts the places in reach of one adult who keeps any car.
- A taxi voucher is good for one ride. The card says how many to hand out, counting the fallback's, and that
  line isn't printed or copied.

### Changing the numbers

- Answers are kept only if there are as many adults and children as before. A declined question stays
  declined.
- Once travel has been given, the form shows that too, and the party then travels as the form says. A car
  counts only while there are as many adults as when it was picked, so losing one asks again. One Undo takes
  back the whole change.
- While a slip with held beds is on the card, the numbers and the travel can still be changed, unless the
  party has split. Their other answers are locked. The form says who to call and tell, and asks no personal
  question, so a rule whose answer was dropped needs a check.
- The hold then stays at the same place, and it and the slip are for the new party. The place's count moves by
  the difference, and keeps its "as of" time. Tonight's "due from" becomes the time that they'd get there by
  leaving at once. New numbers are logged, and new travel alone isn't. Giving the same ones again changes
  nothing.
- That change is refused if the place has too few beds left, if its rules don't take the new party, or if
  they couldn't get there in time. The form says why, and the hold stays as it was.

### Splitting

- Each group needs an adult, and the groups are helped in turn. A group that has left is a party of its own,
  so a place that says no to it afterward is still open to the others.
- A party with a car is asked how its first group will travel. Any other party's first group travels as the
  party did. The second group is asked in its turn.
- When the very people who split rejoin, they get back the answers and the marks that they had. A question
  that has had a reply since is asked again, unless it stands declined. If a group has left, the rejoin makes
  a new party, which keeps only what stands declined. Travel is always asked again.

### After they leave

A party that leaves for held beds is listed under **On their way**, by due time and then in order of leaving.
It's due when its slip says, or five minutes before intake closes if "They left in time". It's late from 15
minutes after that, or from closing if that's sooner, but the clock never frees a bed.

| Outcome | What happens to the beds | What happens to the party |
|-|-|-|
| They got in | They can no longer be released. | It counts as "Checked in". |
| They never came, or Release on Tonight | They're given back. | It counts as "Never arrived". |
| Turned away, "Not this party" | They're given back. | It waits at the top of the list. |
| Turned away, "No beds after all" | They're gone, and the place is full. | It waits at the top of the list. |

- "They were turned away" records nothing until there's a reason. No outcome ends the call on the card, or
  another party's hold.
- After "No beds after all", each other hold that's then at that place has a warning to call and check, for
  as long as it lasts. The warning isn't printed or copied, and "They're full" doesn't cause one.
- A party that's waiting can be helped by phone once nobody else is being helped, and then leaves the list.
  It keeps its arrival number and its marks, and is asked its travel and any personal questions again. Its
  trips start at the door that turned it away, and that place is never again its call or its fallback.
- By phone, the card's words say that they aren't at our door. There are no vouchers, so a taxi is told that
  we're paying. If even the warming room is out of reach, the outreach van is sent to their corner.

### The clock and the save

- The clock starts at nine when the page is first opened, and runs at the real speed, through reloads too.
  The night is saved in this browser, and shared by its tabs, until that clock reaches 6 am.
- Personal answers are erased from the save when the party leaves.
- A save that can't be read, or that breaks the rules above, is replaced by a fresh night, with a warning. It
  isn't saved over until something is entered or the new night ends.
- A night that an older page saved still opens, with a guess for whatever that page didn't keep. A party
  that it saw off is due at Tonight's "due from" time, and is slow only if it has children. The places that
  said no to that party are read from the log, so they're never its fallback, and are marked unless it had
  split. A group that was saved in mid-split keeps the car, and rejoins as a new party.

## Known limits

- The page can't be told that a party has moved on. One that rings from its fallback is timed from the first
  door, and the fallback may be suggested to it.
- A change of numbers or a split can drop an answer such as "No, someone doesn't" about ID. The fallback may
  then be a place that's sure to refuse that person, and is marked only as needing a check.
- The fallback can need the same check as the first door, so both may turn the party away for one reason.
- After a change to a hold, nothing says to replace a slip that was already printed or copied.
- A hold grows only into the beds that the place is known to have left. If it now says that it has more,
  release the beds, change the numbers, and find the place under "Set aside" to call it again.
- A bed that's given back counts as free, even at a place that has just had "No beds after all". That place
  may then be the next party's first call.
- A count is dated when it's saved, and not when it's entered. A reload before it's saved loses it.
- If nobody picked up anywhere, nothing suggests waiting. Another try is offered only after the ten minutes,
  when the party may have gone.
- For five trips from one shelter to another, a further bus stop would keep the door in reach for up to nine
  minutes longer than the page says.
- At 6 am, a party that has no outcome is erased with the night, and the notice doesn't mention it.
- Setting the device's clock back sets the page's clock back too, which reopens doors that had closed.
- The warning about a night that can't be read is shown only on The door. Pressing "+15 min" on another
  screen first uses it up, so it's never seen.
- An older page may be unable to read a night that has an outcome, a changed hold or a count past 999. It
  then starts afresh, and one press there loses the night for good.
- A save that can't be read, or that another version of the page saved over, is kept aside until the next
  night begins, personal answers and all. Nothing on the page mentions that copy, or can bring it back.
- Until the page is closed, Undo can bring back the personal answers of a party that has left, or a split
  that they chose earlier.
- If two tabs save within a few milliseconds, one change can be lost. A browser that's killed can lose its
  last minute of changes.
- Stet's pages are experimental, and this one has been tried only in Chromium.

## The code

AGENTS.md says where things are. The page uses Stet's look, icons, dialog, toasts, data_table, zoomable and
undo. It leaves out these parts:

- It has no **tabs**, since the three screens have addresses, so that Back works.
- It has no **tooltips**, since each reason is written out, where it can be read on a phone.
- It has no **shortcuts**, since a stray key could answer for a place, and each step is a few buttons.
- It uses **data_table** only for the directory. The calls, the parties on their way and the log mustn't be
  sorted, since their order is their meaning.
