// The form for a party's numbers. Once they've said how they travel it shows that too, since a
// change of numbers can take away the driver or bring a child.
import ./party { Party }
import ./travel { Mode, Travel }

pub type PartyForm {
  pub readonly party: Party,
  // It's none if the form doesn't ask how they travel.
  picked: Mode?,
  adults_when_picked: Int,
  // The slow walk as the form opened, or as its box was last pressed.
  was_ticked: Bool,
  // A first child has been added since then.
  has_first_child: Bool = false,
}

pub fn PartyForm.new(party: Party, travel: Travel? = none) -> PartyForm {
  claim result.party == party and result.travel() == travel

  PartyForm {
    party,
    picked: travel?.mode,
    adults_when_picked: party.adults,
    was_ticked: travel?.is_slow == true,
  }
}

pub fn PartyForm.asks_travel(self) -> Bool { @picked is not none }

// A car may leave with any adult, so it counts only while there are as many as when it was picked.
pub fn PartyForm.mode(self) -> Mode? {
  if @picked == :car and @party.adults < @adults_when_picked { none } else { @picked }
}

pub fn PartyForm.needs_a_mode(self) -> Bool { @asks_travel() and @mode() is none }

pub fn PartyForm.is_slow(self) -> Bool { @was_ticked or @has_first_child }

pub fn PartyForm.travel(self) -> Travel? { Travel { mode: try @mode(), is_slow: @is_slow() } }

// A first child ticks the slow walk, and taking that child off again takes back the tick.
pub fn PartyForm.recount(edit self, party: Party) {
  claim if old @party.children == 0 and party.children > 0 { @is_slow() }

  @has_first_child = party.children > 0 and (@has_first_child or @party.children == 0)
  @party = party
}

pub fn PartyForm.pick(edit self, mode: Mode) {
  claim @mode() == mode

  @picked = mode
  @adults_when_picked = @party.adults
}

pub fn PartyForm.tick(edit self, is_ticked: Bool) {
  claim @is_slow() == is_ticked

  @was_ticked = is_ticked
  @has_first_child = false
}
