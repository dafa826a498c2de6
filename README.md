# Who to Call for a Bed

It's nine at night, the shelter is full, and a couple with a dog is at the door. This page tells the
coordinator who to phone, one call at a time, and ends with directions and a fallback.

The town, its shelters and their numbers are made up, so don't use it to find a real bed. It's
written in Stet, whose pages are experimental, and has been tried only in Chromium.

    stet run --watch    # serves it at http://127.0.0.1:8080 (needs Node 22.15 or later)
    stet test           # runs the tests
    stet prove          # proves the claims
    stet release        # writes the site to site/dist

## Using it

1. Say who's at the door and how they can travel. A personal question comes up only when the next
   place to call has a rule about it, and they can always decline.
2. Make the call that's shown, and enter what was said. Since nobody will pick up, you decide. A count
   is a whole number from 0 to 999, and the card says so if anything else is typed.
3. When beds are held, print or copy the slip. If none turn up, the slip is for the warming room, and
   the page says whether a taxi, another try or a split might help.
4. A party that leaves for held beds is listed under **On their way** until you say that they got in,
   never came or were turned away. If they were turned away, **Help them now** starts again by phone.

Click an answer above the card to change it, or use Undo. **Tonight** has the log and the held beds,
which can be given back, and **Directory** has every place. The clock starts at nine when the page is
first opened and runs at the real speed, through reloads too, and **+15 min** skips it ahead.

## Changing the numbers

Once travel has been given, the form for adults, children and pets also shows the four ways of traveling
and the slow walk, as they stand. The party then travels as the form says, and one Undo takes it all back.
- Adding a first child ticks the slow walk, which can be unticked again.
- If a party with a car loses an adult, no way is picked, and the button is off until one is.

While a slip with held beds is on the card, the party's chip still opens that form, which says who to
call and tell. The other chips stay locked, and so does this one after a split.
- The hold stays at the same place, for the same arrival, and is now for the new party. So are the
  slip, its fallback, its vouchers, Tonight and the party's row once it leaves.
- The place's beds left go down or up by the difference, and keep their "as of" time.
- New numbers are logged. Travel alone can be changed too, which logs nothing. Giving the same numbers
  and travel again changes nothing.
- The rest is as for any change of numbers, but no question is asked. A rule whose answer was dropped
  is marked on the slip as needing a check.
- The change is refused if the place has too few beds left, if its rules don't take the new party, or
  if they couldn't get there in time that way. The form says why, and the hold stays as it was.

## Following a party

The list is by due time, and then in order of leaving. A party is due when its slip says as it leaves,
or five minutes before intake closes if "They left in time". It's late from 15 minutes after that, or
from closing if that's sooner, but the clock never frees a bed. Its slip has our number.

| Outcome | The beds | The party |
|-|-|-|
| They got in | count as "Checked in", and can't be released | leaves the list |
| They never came, or Release on Tonight | are given back | counts as "Never arrived" |
| Turned away, "Not this party" | are given back | waits at the top of the list |
| Turned away, "No beds after all" | go, and the place is full, though other holds stay | the same |

After "No beds after all", each other hold at that place has a warning to call and check, on its card and
its row, for as long as it lasts. That isn't printed or copied, and a hold that's made later has none.

No outcome ends the call on the card or another party's hold. If beds come back to the place that's on the
card, a count that's been entered goes up by as many, and "No beds after all" clears it. Undo puts it back.

A party that's waiting can be helped once nobody else is being helped. That works as at our door, except
that:
- Every trip starts at the door that turned them away, and they keep their arrival number.
- A place that turned them away is never again their call or fallback, even if they split, rejoin or
  are recounted. "Not for this party" marks stay, and a place that ever said no isn't their fallback.
- Travel is asked again, with the slow walk as they left. Personal questions are asked again as needed.
- The script says "on the other line". There are no vouchers, so a taxi is told that we're paying.
- The page says "Who's on the phone?", "Pay for a taxi" and "still there", in place of "Who's at the
  door?", "Use a voucher" and "still here".
- If even the warming room is out of reach, the outreach van is sent to their corner.

## The rules that it keeps

A place is "worth a call" if its rules allow the party and they can get there in time. It isn't if it
turned them away, is marked "Not for this party", is known to have too few beds, or didn't answer in the
last ten minutes. "The desk" is the page's record of the night, and a "command" is one change to it.

**Nobody is sent somewhere they can't reach before intake closes, from where they really are.**
- Proved: trips start at our door, or for a party that's helped by phone, at the place that held its
  beds and turned it away. That stays so however they split, rejoin or are recounted. The page can't be
  told that they've moved on from there, even to their fallback.
- Proved: a call is suggested, beds are held and a slip is written only for a trip that ends at the
  directory's door at least five minutes before the directory's closing time. That's so if they leave
  now, and at any minute up to the trip's "leave by" time.
- Proved: the slip is for the place that holds their beds, or for the warming room if there are none.
  Its name, corner, phone number and closing time are the directory's, and so are its fallback's.
- Proved: "leave by" covers the fallback. Whenever they leave up to then, they can spend ten minutes
  at the first door and still reach it in time.
- Proved: the fallback is the likeliest other shelter that would then be worth a call, or else the
  warming room. It's missing only if that's out of reach too. It's never a place that has said no to
  any of them, though once a group has left, a later no counts only for those who were told it.
- Proved: no call is suggested to a place that turned them away, no beds are held there for them, and
  neither half of their slip leads to it.
- Proved: each route joins its two corners, by a means that they have, with at most 45 minutes on
  foot. A place isn't called out of reach if one of the routes found for it would be in time.
- Proved: after a split, no group is timed by car unless it was said to have one. A party with a car
  can't split without saying how the first group travels, and that group is timed that way, at the
  party's pace. A group that was saved in mid-split by a page that didn't ask keeps the car.
- Proved: a slow walk isn't forgotten when the group being helped splits, rejoins or is recounted,
  unless the recount itself says that they aren't slow.
- Proved: after a change of numbers, with beds held or not, they're timed by just the way and the pace
  that came with that command. It's only tested that those are the ones that the form showed, that it
  unpicks the car when an adult goes, and that it ticks the slow walk for a first child.
- The proofs take each route's speed and bus timetable as given, and stop before a slip is put into
  words. A test follows the words, with its own speeds and timetable, for each place, way of
  traveling and minute of the night. It also checks that the vouchers to hand out are exactly the
  taxi rides on the slip, and that none is shown twice. It does the same for every seventh minute
  from each shelter's door, where there are no vouchers.
- Also only tested: that no other pair of bus stops would keep a shelter in reach from our door, that
  a group that waited starts with the slow walk ticked, the clock, and what the page draws.

**Everyone who leaves for held beds stays listed until exactly one outcome is recorded, and everyone
who's turned away stays listed until they're helped.**
- Proved: a group is listed when it leaves for held beds, and at no other time, with the due time
  given above. Its row stays as it is until it has an outcome. The list has each such group, earliest
  due first. A row is late exactly from 15 minutes after it's due, or from closing if that's sooner.
- Proved: a listed party takes any outcome at any time, and never a second. That's logged, and changes
  no other hold and nothing that's on record for the party that's being helped.
- Proved: a party that's turned away goes to the top, and leaves the list only to be helped, which
  works exactly when nobody else is. It starts with its own number, the pace and the refusals that
  were noted as it left, and no personal answer.
- Only tested: that ties are in order of leaving, that each button gives its own row's outcome, that a
  count for another place is left alone, Tonight's figures, the words on the call, slip and card,
  which holds are warned that their place has since had no beds, what's recovered from an older save,
  Undo, reloading and tabs.
- The list is part of the night, so it goes at 6 am, or when a new night is started.

**A hold's beds come back at most once, and never after check-in.**
- Proved: an outcome ends the hold, and a hold that has ended can't be released or given an outcome.
  Check-in changes no count of free beds. "They never came" and "Not this party" give back just that
  hold's beds, and "No beds after all" leaves none. No other place's count changes.
- Only tested: that beds which come back during a call to that place stay in the count, however the call
  ends, unless a new count is entered. Outcomes, entries and Undo are drawn at random, from two tabs.

**A declined question leaves a place marked as needing a check, and never rules it out.**
- Proved: the desk keeps a reply just as it was given, and never records an answer that wasn't given.
  For the group being helped, a declined question stays declined until they reply again or leave, and
  a group that splits off inherits it. The next step never asks one that stands answered or declined.
- Proved: declining loses no place that was worth a call, or that any answer would have kept at the
  same pace. If the question hadn't been answered before, it changes no place's score, and the call
  that it was asked for goes ahead.
- Proved: each rule about that question is listed as needing a check, and the slip has such a note.
- Only tested: that "They'd rather not say" gives that reply, and the mark's words on the call, the
  list and the slip. Each of the five questions is tried.

**Beds confirmed for one party are subtracted exactly.**
- Proved: a count that's heard is the count that's kept. A hold leaves what the place said it had,
  less a bed for each adult and child, and changes no other place's count or anyone else's hold.
- Proved: for a party that's still looking, a hold succeeds exactly when there are beds enough, the
  place's rules allow it, it hasn't turned them away and they can get there. The ledger never holds
  more than was offered.
- Proved: a release ends the hold that was named and no other, and gives back just its beds, once.
  Only an outcome or a change to a hold can also change a count, and a command that's refused changes
  nothing.
- Only tested: that the page passes on the hold that was picked and the count that was entered,
  however the call ends, the figures that it shows, Undo, reloading, and sharing the night between tabs.

**The hold, the slip and Tonight always agree on who the party is.**
- Proved: whatever is done, a party that has beds has a hold for exactly its adults, children and pets,
  and its slip promises beds to that party. When it leaves, it's listed with that hold.
- Proved: a hold can be changed exactly when its slip is on the card, they haven't split, the place has
  the extra beds and would let the new party in, and that party can get there in time. It stays at the
  same place, for the same arrival, they still have a slip, and it's logged just if the numbers differ.
  The same numbers and travel, or a change that's refused, change nothing.
- Proved: answers are kept only if the adults and children are as many as before, and a declined
  question stays declined.
- Only tested: that Tonight draws each hold as it's kept, its "due from" time, the words of the form and
  the log, that the form's button makes the change that it shows, Undo, reloading and tabs.
- This is about the slip on the card. One that was printed or copied before a change is out of date.

**Changing one party's numbers never changes another party's hold, or another place's count.**
- Proved: no other hold changes, nor any other place's count, nor any "as of" time. The place's own count
  moves by exactly the difference in beds, and never below zero.

**A party is split only by choice.**
- Proved: no command but "split" divides a party, and nothing on the page but the split dialog can
  give it. Claims about a page rest on an experimental part of Stet.
- Proved: the groups are the ones that the command names, each has an adult, and a hold is for the
  whole of the group being helped. Nobody is lost or counted twice in splitting and rejoining, and
  when one group leaves, the next is helped.
- Only tested: that the dialog gives that command only when "They choose to split" is pressed, and
  with the numbers and the way of traveling that it shows. Undo can also bring back a split that they
  chose earlier.

**A party that rejoins gets back what it had, but no answer that has changed since.**
- Proved: a split remembers the party's answers and the places marked "Not for this party". A later
  reply takes that question out of what's remembered, and it's all erased when any group leaves.
- Proved: a rejoin gives back just what's remembered from the latest split, keeps any question that
  stands declined, and asks how they travel. When the last group leaves, the desk keeps no answer.
- Only tested: that what comes back belongs to those very people however splits are nested, that it
  survives a reload, that the browser's save loses what the desk does, and that an older save opens.

**Calls favor likely places whose intake closes soon.**
- Proved: the ranking has every place that's worth a call and no other, best score first. A call's
  score comes from its own chance and trip, and rises with the chance. If there's any chance, it also
  rises with a shorter trip (under 70 minutes) and with less time to spare (from 100 minutes down to 2).
- Proved: the time to spare lasts until none of their routes would get them there.
- Proved: a call that's on the card stays until it's ended, another is chosen, the party rejoins, or a
  change means that they can't go there. The call that's suggested next is the best, and the list leaves
  out no place that's worth a call.
- Proved: a place is marked "Not for this party" only if it said no, or was skipped or given back while
  they could have gone there. That may have been before a split that they've since taken back, or
  before they left and were turned away.
- Proved: the mark stays until that party leaves, splits, rejoins or changes its numbers. Meanwhile the
  place is their call only if it's chosen by hand, and only until that one call ends.
- Only tested: the chances themselves, which are invented, the order of the list as it's drawn, the
  hints about a taxi or a split, and what's suggested when a first reply rules a place out.

The proofs are about calls that return. That the page doesn't panic is only tested. A saved night is
checked as it's loaded. One that breaks the desk's rules is replaced by a fresh night, with a warning.

## What was decided where the brief is silent

- The suggested call stays put until it's answered, so it can't change while someone's on the phone.
  Changing an answer or splitting moves it on only if they then can't go there, so a better call may
  be second in the list.
- A count of free beds leaves out those already held for us, and the script asks for it that way. It's
  saved with whatever is done next, so a reload before that loses it. An outcome saves it first only if it
  changes that very place's beds. Beds that come back can take it past 999. "They're full" is a new count,
  of none. A count that's entered after an outcome is the place's own word, so Undo leaves it alone.
- "They were turned away" records nothing until there's a reason. The last party to be turned away is
  at the very top, and its row goes when "Help them now" is pressed. The list is hidden while empty.
- Only "No beds after all" puts a warning on a hold, since "They're full" is about the beds besides ours.
  A later count doesn't lift it, and nor does a change to the hold.
- A group that has left is a party of its own, so a place that turns it away is still open to the
  other groups. Tonight's "due from" is still the earliest that they could have been there.
- A hold grows only into the beds that the place is known to have left. If it now says that it has more,
  release the beds, change the numbers and call it again. A change moves Tonight's "due from" to when the
  new party would get there by leaving at once. Once it's too late to set out there's no slip, so the chip
  is locked, and a form that's open gives way to the warning.
- In the form, a car counts only while there are as many adults as when it was picked. So putting the
  adult back brings it back, and losing another asks again. Taking back a first child takes back its tick.
- The slow walk is kept for a party that's on its way, even if "step-free" was what ticked it. For one
  that an older page saw off, it starts ticked only if there are children. The places that said no are
  then read from the log, which doesn't have those that were skipped. They're never its fallback, and
  are marked unless the arrival had split.
- A place that's full isn't suggested again that night, unless beds are given back. One that said no
  isn't suggested again to that party, and one that didn't answer comes back after ten minutes. Any of
  them can be tried again by hand, which lifts no mark. A split or a change of numbers makes a new party,
  which a place that said no may be asked about.
- When the very people who split rejoin, they get back the answers and the "Not for this party" marks
  that they had just before. A question that has had a reply since is asked again, unless it stands
  declined. If a group has left, or the split was saved by a page that didn't remember it, the rejoin
  makes a new party, which keeps only what stands declined. Travel is always asked again.
- When a party with a car splits, the dialog asks how the first group will travel, and won't hold beds
  that it can't reach that way. Any other party's first group travels as the party did, since each
  group can have its own voucher. The second group is asked in its turn. The hint that a split might
  help counts the places in reach of an adult who keeps the car.
- A trip by bus uses one line, between the stops that are nearest to its two ends. For five trips from
  one shelter to another, other stops would keep the door in reach for up to nine minutes longer. A
  call's "In reach until" is for any route, and a slip's "Leave by" is for the one that it describes,
  so may be earlier.
- Nobody is asked to walk for more than 45 minutes. Unless it's unticked, a slow walk is assumed for
  children, for anyone who says they need a step-free place, and for every part of a slow party that
  splits. Taking back "step-free" leaves it ticked, so that nobody is hurried. Pets may ride the bus.
- The fallback must work for a party that waits until "Leave by". It's the likeliest shelter that they
  could still reach if they left then and spent ten minutes at the first door, or else the warming
  room, even if leaving at once would keep another shelter in reach. No bed is held there, and the slip
  says so. If neither is in reach, it has only the outreach van's number.
- A taxi voucher is good for one ride, and a party can have two. Above a slip that has a taxi ride,
  the card says how many to give them, counting the fallback's. That line isn't printed or copied. If
  both trips are by taxi, the fallback says "Show the second voucher".
- The night is saved in this browser until its clock reaches 6 am. Personal answers are erased from
  the save when the party leaves, though Undo can bring them back until the page is closed. A save
  that can't be read, or that another version of the page saved over, is kept aside, answers and all,
  until the next night begins. A page from before parties were followed can't read a night that has
  an outcome in it, and one from before holds could be changed can't read a night with such a change.
  No earlier page can read a night in which returned beds took a count past 999.
- Opening the page saves only its clock. So a night that can't be read keeps its warning, and isn't saved
  over, until something is entered or the new night ends.
- Tabs share one night, but a browser has no lock on its storage. If two save within a few
  milliseconds, one change can be lost. A browser that's killed can lose its last minute of changes.
- The owner has accepted those limits on Undo, on two tabs and on a killed browser.

## The code

site/src/rules has the rules, with no vars or views. `Desk.apply` in desk.stet is the one way that the
desk changes, and step.stet says what comes next. site/src/tonight.stet keeps the state, and
site/src/views draws it.

It uses Stet's look, icons, dialog, toasts, data_table, zoomable and undo. These parts were left:
- **tabs**, since the three screens have addresses, so that Back works.
- **tooltips**, since each reason is written out, where it can be read on a phone.
- **shortcuts**, since a stray key could answer for a place, and each step is a few buttons.
- **data_table** for the order of calls, the parties on their way and the log, whose order is their
  meaning and mustn't be changed by sorting. The directory uses it.
