// The main screen, which shows one step at a time.
import ../rules/arrival { Arrival }
import ../rules/directory
import ../rules/party { Party }
import ../rules/step { Step }
import ../tonight { perform }
import ./asking { PartyCard, QuestionCard, TravelCard }
import ./calling { CallCard }
import ./call_order { CallOrder }
import ./endings { NoBedCard, OverdueCard, SendCard }
import ./party_bar { PartyBar }
import ./town_map { TownMap }

pub view Door() {
  <main class="door">
    <div class="steps">
      if tonight.arrival is some(guest) and tonight.step is some(next) {
        <PartyBar guest={guest}/>
        <CurrentStep guest={guest} next={next}/>
      } else {
        <Welcome key={tonight.guests}/>
      }
    </div>
    <div class="overview">
      <TownMap/>
      <CallOrder/>
    </div>
  </main>
}

view Welcome() {
  live is_first = tonight.guests == 0

  <PartyCard
    eyebrow="{directory.home_name} is full tonight"
    intro={
      if @is_first {
        "A couple with a dog need somewhere to sleep. Answer for them, or for anyone else, and you'll be told who to call first."
      } else {
        "What the places told you earlier is remembered, so this should be quicker."
      }
    }
    start={if @is_first { Party { adults: 2, pets: 1 } } else { Party { adults: 1 } }}
    button="Find"
    on.done={perform([:welcome(value)])}
  />
}

view CurrentStep(guest: Arrival, next: Step) {
  if next == :ask_travel {
    <TravelCard starts_slow={guest.party.children > 0} on.done={perform([:travel(value)])}/>
  }

  search = tonight.search else return

  // One card serves for both, so that it keeps what's been entered if the place goes out of reach.
  if next.phone_call() is some((place, trip)) {
    <CallCard key={place} search={search} id={place} trip={trip}/>
  }

  match next {
    :ask(need, place) => <QuestionCard
      key={need.question}
      question={need.question}
      reason="The next place to call is {place.place().name}. {need.rule() else ""}."
      chosen={:unasked}
      on.done={perform([:reply(need.question, value)])}
    />
    :send(_) => <SendCard guest={guest}/>
    :overdue(place) => <OverdueCard guest={guest} place={place}/>
    :no_bed => <NoBedCard guest={guest}/>
    :ask_travel | :call(_) | :missed(_) => {}
  }
}
