# Who to Call for a Bed

It's nine at night, the shelter is full, and a couple with a dog is at the door. This page tells the
coordinator who to phone, one call at a time, and ends with directions and a fallback.

The town, its shelters and their numbers are made up, so don't use it to find a real bed. It's
written in Stet, whose pages are experimental, and has been tried only in Chromium.

    stet run --watch    # serves it at http://127.0.0.1:8080 (needs Node 22.15 or later)
    stet test           # runs the tests
    stet prove          # proves the claims
    stet release        # writes the site to site/dist

## Using it

1. Say who's at the door and how they can travel. A personal question comes up only when the next
   place to call has a rule about it, and they can always decline.
2. Make the call that's shown, and enter what was said. Since nobody will pick up, you decide.
3. When beds are held, print or copy the slip. If none turn up, the slip is for the warming room, and
   the page says whether a taxi, another try or a split might help.

Click an answer above the card to change it, or use Undo. **Tonight** has the log and the held beds,
which can be given back, and **Directory** has every place. The clock starts at nine and runs at the
real speed, and **+15 min** skips it ahead.

## The rules that it keeps

**Nobody is sent somewhere they can't reach before intake closes.**
- Proved: a call is suggested, beds are held and a slip is written only for a trip that ends at least
  five minutes before intake closes. That's so if they leave now, and if they wait until the trip's
  "leave by" time. The fallback's trip starts from the first door, once they could have arrived there.
- Proved: a place isn't called out of reach if one of the routes found for it would be in time.
- Only tested: finding those routes, their speeds and bus timetables, the wording of the directions,
  and that the page redraws as the clock moves.

**A declined question leaves a place marked as needing a check, and never rules it out.**
- Proved: declining loses no place that any answer would have kept, and each rule about that question
  is listed as needing a check. The next step is never a question that stands answered or declined.
- Only tested: that the mark is shown on the call, the list and the slip, and that declining leaves
  the order as it was.

**Beds confirmed for one party are subtracted exactly.**
- Proved: a hold leaves what the place said it had, less a bed for each adult and child, and changes
  no other place's count. The ledger never holds more than was offered, and a release gives back
  just that hold's beds, once.
- Only tested: the figures on the page, Undo, reloading, and sharing the night between two tabs.

**A party is split only by choice.**
- Proved: no command but "split" divides a party, a hold is for the whole of the group being helped,
  every group has an adult, and nobody is lost or counted twice in splitting and rejoining.
- Only tested: that the page gives that command when "They choose to split" is pressed, and not
  when a place is short of beds.

**Calls favor likely places whose intake closes soon.**
- Proved: the ranking has every place that's worth a call and no other, best score first. The score
  rises with the chance of a bed. If there's any chance, it also rises with a shorter trip (under 70
  minutes) and with less time to spare (from 100 minutes down to 2).
- Only tested: the chances themselves, which are invented, and that the best is the one suggested.

The proofs are about calls that return. That the page doesn't panic is only tested.

## What was decided where the brief is silent

- The suggested call stays put until it's answered, so it can't change while someone's on the phone.
- A count of free beds leaves out those already held for us, and the script asks for it that way.
- A place that was full or said no isn't suggested again to that party, and one that didn't answer
  comes back after ten minutes. Any of them can be tried again by hand. A split, a rejoin or a change
  of numbers makes a new party, which a place that said no may be asked about.
- Nobody is asked to walk for more than 45 minutes. Unless it's unticked, a slow walk is assumed for
  children, for anyone who says they need a step-free place, and for every part of a slow party that
  splits. Pets may ride the bus.
- "Leave by" covers the fallback too. That's the likeliest shelter that they could still reach if they
  left at that time and spent ten minutes at the first door, or else the warming room. No bed is held
  there, and the slip says so. If neither is in reach, it has only the outreach van's number.
- The night is saved in this browser until its clock reaches 6 am. Personal answers are erased from
  the save when the party leaves, though Undo can bring them back until the page is closed.
- Tabs share one night, but a browser has no lock on its storage. If two save within a few
  milliseconds, one change can be lost.

## The code

site/src/rules has the rules, with no vars or views. `Desk.apply` in desk.stet is the one way that the
desk changes, and step.stet says what comes next. site/src/tonight.stet keeps the state, and
site/src/views draws it.

It uses Stet's look, icons, dialog, toasts, data_table, zoomable and undo. These parts were left:
- **tabs**, since the three screens have addresses, so that Back works.
- **tooltips**, since each reason is written out, where it can be read on a phone.
- **shortcuts**, since a stray key could answer for a place, and each step is a few buttons.
- **data_table** for the order of calls and the log, whose order is their meaning and mustn't be
  changed by sorting. The directory uses it.
