// A referral guide for a shelter that's full. rules/ decides everything, the files beside this one
// keep the state, and views/ draws it.
import calls { CallError }
import ./rules/desk
import ./tonight
import ./views/door { Door }
import ./views/frame { Frame }
import ./views/listing { Listings }
import ./views/logbook { Logbook }
import ./views/splitting

// Only the dialog that asks for the party's choice can split it, since `perform` takes no split and
// there's no other way to the desk. `refusal_of` tries commands on a copy.
claim never uses tonight.split_by_choice except [splitting.SplitDialog]
claim never uses tonight.carry_out except [tonight.perform, tonight.split_by_choice]
claim never uses desk.Desk.apply except [tonight.carry_out, tonight.refusal_of]

view Layout(children: view()) { <Frame>children()</Frame> }

view DoorScreen() at "/" in Layout {
  <title>"Who to Call for a Bed"</title>
  <Door/>
}

view LogScreen() at "/tonight" in Layout {
  <title>"Tonight · Who to Call for a Bed"</title>
  <Logbook/>
}

view DirectoryScreen() at "/directory" in Layout {
  <title>"Directory · Who to Call for a Bed"</title>
  <Listings/>
}

view Missing(error: CallError) at else in Layout {
  <main class="flow">
    <h1>{error.message}</h1>
    <p><a href="/">"Go back to the door"</a></p>
  </main>
}
