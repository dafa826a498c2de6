// A referral guide for a shelter that's full. rules/ decides everything, tonight.stet keeps the
// state, and views/ draws it.
import calls { CallError }
import ./views/door { Door }
import ./views/frame { Frame }
import ./views/listing { Listings }
import ./views/logbook { Logbook }

view Layout(children: view()) { <Frame>children()</Frame> }

view DoorScreen() at "/" in Layout {
  <title>"Who to Call for a Bed"</title>
  <Door/>
}

view LogScreen() at "/tonight" in Layout {
  <title>"Tonight · Who to Call for a Bed"</title>
  <Logbook/>
}

view DirectoryScreen() at "/directory" in Layout {
  <title>"Directory · Who to Call for a Bed"</title>
  <Listings/>
}

view Missing(error: CallError) at else in Layout {
  <main class="flow">
    <h1>{error.message}</h1>
    <p><a href="/">"Go back to the door"</a></p>
  </main>
}
