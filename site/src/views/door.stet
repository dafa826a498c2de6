// The main screen, which shows one step at a time.
import icons { Icon }
import ../rules/arrival { Arrival }
import ../rules/step { Step }
import ../tonight { perform }
import ./asking { QuestionCard, TravelCard }
import ./calling { CallCard }
import ./call_order { CallOrder }
import ./correcting { Correcting }
import ./endings { NoBedCard, OverdueCard, SendCard }
import ./on_their_way { OnTheirWay }
import ./party_bar { Correction, PartyBar }
import ./party_form { WelcomeCard }
import ./splitting { SplitButton }
import ./town_map { TownMap }

pub view Door() {
  <main class="door">
    <div class="steps">
      if tonight.is_night_lost {
        <p class="alert warning" role="alert">
          "The saved night couldn't be read, so a new one has begun at nine. "
          "Any beds that were being held are no longer listed here."
        </p>
      }
      if tonight.arrival is some(arrival) and tonight.step is some(next) {
        // A form that's half filled in for one party mustn't carry over to another.
        <Helping
          key={(tonight.guest_number, arrival.caller, arrival.party, arrival.gone.size)}
          arrival={arrival}
          next={next}
        />
      } else {
        <WelcomeCard
          key={tonight.guests}
          is_first={tonight.guests == 0}
          on.done={perform([:welcome(value)])}
        />
        if tonight.can_undo { <div class="row tools"><UndoButton/></div> }
      }
    </div>
    <div class="overview">
      <OnTheirWay/>
      <TownMap/>
      <CallOrder/>
    </div>
  </main>
}

view Helping(arrival: Arrival, next: Step) {
  var correcting: Correction? = none

  // Choosing a place from the list, or a step in another tab, abandons the correction. So does
  // running out of time for held beds, since the form would hide the warning not to send them.
  task follow_the_desk {
    restart on arrival.notes.stage, next is :overdue(_)

    @correcting = none
  }

  <PartyBar arrival={arrival} next={next} on.correct={@correcting = value}/>
  if @correcting is some(answer) {
    <Correcting key={answer} arrival={arrival} answer={answer} on.close={@correcting = none}/>
  } else {
    <CurrentStep arrival={arrival} next={next}/>
    <div class="row tools">
      <UndoButton/>
      <SplitButton arrival={arrival} class="ghost">
        <Icon name={icons.split}/>"Split up…"
      </SplitButton>
      if next is not (:send(_) | :overdue(_) | :no_bed) {
        <button class="ghost end" on.click={perform([:finish])}>"They've left"</button>
      }
    </div>
  }
}

view UndoButton() {
  <button class="ghost" disabled={not tonight.can_undo} on.click={tonight.take_back()}>
    <Icon name={icons.undo_2}/>
    "Undo"
  </button>
}

view CurrentStep(arrival: Arrival, next: Step) {
  if next == :ask_travel {
    <TravelCard
      key={arrival.starts_slow()}
      starts_slow={arrival.starts_slow()}
      on.done={perform([:travel(value)])}
    />
  }

  search = tonight.search else return

  // One card serves for both, so that it keeps what's been entered if the place goes out of reach.
  if next.phone_call() is some((place, call)) {
    <CallCard key={place} search={search} id={place} call={call}/>
  }

  match next {
    :ask(need, place) => <QuestionCard
      key={need.question}
      question={need.question}
      reason="This comes up because {place.details().name} is next, and its listing says “{need.rule() else ""}.”"
      chosen={:unasked}
      on.done={perform([:reply(need.question, value)])}
    />
    :send(_) => <SendCard arrival={arrival}/>
    :overdue(place) => <OverdueCard arrival={arrival} place={place}/>
    :no_bed => <NoBedCard arrival={arrival} search={search}/>
    :ask_travel | :call(_) | :missed(_) => {}
  }
}
