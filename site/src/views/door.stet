// The main screen, which shows one step at a time.
import ../rules/arrival { Arrival }
import ../rules/directory
import ../rules/party { Party }
import ../rules/step { Step }
import ../tonight { perform }
import ./asking { PartyCard, QuestionCard, TravelCard }
import ./calling { CallCard }

pub view Door() {
  <main class="door">
    <div class="steps">
      if tonight.arrival is some(guest) and tonight.step is some(next) {
        <CurrentStep guest={guest} next={next}/>
      } else {
        <Welcome key={tonight.guests}/>
      }
    </div>
  </main>
}

view Welcome() {
  live is_first = tonight.guests == 0

  <PartyCard
    eyebrow="{directory.home_name} is full tonight"
    intro={
      if @is_first {
        "A couple with a dog need somewhere to sleep. Answer for them, or for anyone else, and you'll be told who to call first."
      } else {
        "What the places told you earlier is remembered, so this should be quicker."
      }
    }
    start={if @is_first { Party { adults: 2, pets: 1 } } else { Party { adults: 1 } }}
    button="Find"
    on.done={perform([:welcome(value)])}
  />
}

view CurrentStep(guest: Arrival, next: Step) {
  match next {
    :ask_travel => <TravelCard
      starts_slow={guest.party.children > 0}
      on.done={perform([:travel(value)])}
    />
    :ask(need, place) => <QuestionCard
      key={need.question}
      question={need.question}
      reason="This matters for {place.place().name}, the best place to call next: {need.rule() else ""}."
      chosen={:unasked}
      on.done={perform([:reply(need.question, value)])}
    />
    :call(call) => if tonight.search is some(search) {
      <CallCard key={call.place} search={search} call={call}/>
    }
    else => {}
  }
}
