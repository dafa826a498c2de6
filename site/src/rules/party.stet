// The people and pets who want to stay together.
import json { Json }

pub const most_of_a_kind = 20

pub type Headcount = Int where 0 <= it <= most_of_a_kind

// Every party has an adult, so no split can leave children or pets by themselves.
pub data Party { adults: Headcount, children: Headcount = 0, pets: Headcount = 0 } where adults >= 1
pub Party is Json

// Each person takes a bed, and a pet doesn't.
pub fn Party.beds(self) -> Int {
  claim result == @adults + @children and result >= 1

  @adults + @children
}

// Who's left when `part` goes. It's none unless `part` is some of them, and an adult stays.
pub fn Party.without(self, part: Party) -> Party? {
  claim (result is not none)
    == (part.adults < @adults and part.children <= @children and part.pets <= @pets)
  claim if result is some(rest) {
    rest.adults + part.adults == @adults
      and rest.children + part.children == @children
      and rest.pets + part.pets == @pets
  }

  if part.adults >= @adults or part.children > @children or part.pets > @pets { return none }
  Party {
    adults: @adults - part.adults,
    children: @children - part.children,
    pets: @pets - part.pets,
  }
}

pub fn Party.text(self) -> Text {
  var parts: List<Text> = [@adults.with_noun("adult", "adults")]
  if @children > 0 { parts.push(@children.with_noun("child", "children")) }
  if @pets > 0 { parts.push(@pets.with_noun("pet", "pets")) }
  last = parts.pop() else ""
  if parts.is_empty() { last } else { "{parts.join(", ")} and {last}" }
}

pub fn beds_text(count: Int) -> Text { count.with_noun("bed", "beds") }

expect Party { adults: 1 }.text() == "1 adult"
expect Party { adults: 2, pets: 1 }.text() == "2 adults and 1 pet"
expect Party { adults: 1, children: 3, pets: 2 }.text() == "1 adult, 3 children and 2 pets"
