// Port Alder's shelters. All of them are made up, and their numbers are ones kept for fiction.
import json { Json }
import ./night { Minute, am, morning, pm }
import ./questions { Fact }
import ./town { Corner, corner }

pub const home_name = "Lantern House"
pub const home = corner(4, 4)
pub const home_phone = "555-0104"
pub const outreach_phone = "555-0199"
pub const taxi_phone = "555-0155"

// The warming room has chairs and no beds. It turns nobody away, so it needs no call.
pub const warming_room_name = "Library Warming Room"
pub const warming_room = corner(5, 1)
pub const warming_room_closes = morning

pub type Children = not_taken | welcome | required
pub type Percent = Int where 0 <= it <= 100

pub type PlaceId =
  | brendan
  | friends
  | harbor
  | hawthorn
  | juniper
  | boathouse
  | marigold
  | second_wind
  | tannery
  | loft
  | motel
  | county
  | annex

pub PlaceId is Json

pub data Place {
  id: PlaceId,
  name: Text,
  short_name: Text,
  phone: Text,
  corner: Corner,
  closes: Minute,
  // How often it has room, on a night when nobody has called it yet.
  usual_chance: Percent,
  takes_pets: Bool = false,
  children: Children = :not_taken,
  needs: List<Fact> = [],
  entrance: Text,
}

pub fn PlaceId.details(self) -> read Place { places[Int(self)] }

// A corner names just one door.
pub proof fn doors_are_apart() {
  claim every id: PlaceId {
    id.details().corner != warming_room
      and every other: PlaceId { other == id or other.details().corner != id.details().corner }
  }
}

expect places.map(place => place.id) == PlaceId.all
expect places.all(place => place.needs.all(fact => fact.rule() is not none))

pub const places: List<Place> = [
  Place {
    id: :brendan,
    name: "St. Brendan's Hall",
    short_name: "St. Brendan's",
    phone: "555-0114",
    corner: corner(2, 1),
    closes: pm(9, 45),
    usual_chance: 65,
    takes_pets: true,
    needs: [:can_climb],
    entrance: "Use the red door beside the church, and go up one flight.",
  },
  Place {
    id: :friends,
    name: "Friends Meeting House",
    short_name: "Friends",
    phone: "555-0127",
    corner: corner(2, 7),
    closes: pm(9, 40),
    usual_chance: 45,
    entrance: "Knock at the garden gate, where a volunteer sits.",
  },
  Place {
    id: :harbor,
    name: "Harbor Light Mission",
    short_name: "Harbor Light",
    phone: "555-0132",
    corner: corner(6, 7),
    closes: pm(10),
    usual_chance: 75,
    needs: [:men, :sober],
    entrance: "Line up under the neon anchor.",
  },
  Place {
    id: :hawthorn,
    name: "Hawthorn Court",
    short_name: "Hawthorn",
    phone: "555-0146",
    corner: corner(0, 3),
    closes: pm(10, 15),
    usual_chance: 70,
    takes_pets: true,
    needs: [:older],
    entrance: "Take the ramp to the lobby, and press the top bell.",
  },
  Place {
    id: :juniper,
    name: "Juniper Family Rooms",
    short_name: "Juniper",
    phone: "555-0151",
    corner: corner(1, 6),
    closes: pm(10, 30),
    usual_chance: 70,
    children: :required,
    entrance: "Look for the yellow porch, and ask for the night host.",
  },
  Place {
    id: :boathouse,
    name: "The Boathouse",
    short_name: "Boathouse",
    phone: "555-0163",
    corner: corner(10, 6),
    closes: pm(10, 30),
    usual_chance: 55,
    takes_pets: true,
    entrance: "Follow the lit path to the big sliding door.",
  },
  Place {
    id: :marigold,
    name: "Marigold House",
    short_name: "Marigold",
    phone: "555-0170",
    corner: corner(6, 3),
    closes: pm(11),
    usual_chance: 60,
    takes_pets: true,
    children: :welcome,
    needs: [:women],
    entrance: "There's no sign. Ring the bell by the green gate.",
  },
  Place {
    id: :second_wind,
    name: "Second Wind",
    short_name: "Second Wind",
    phone: "555-0108",
    corner: corner(3, 0),
    closes: pm(11),
    usual_chance: 45,
    takes_pets: true,
    needs: [:sober],
    entrance: "Go in through the old bakery's front door.",
  },
  Place {
    id: :tannery,
    name: "Tannery Row Cabins",
    short_name: "Tannery",
    phone: "555-0185",
    corner: corner(12, 7),
    closes: pm(11, 30),
    usual_chance: 55,
    takes_pets: true,
    children: :welcome,
    needs: [:has_id],
    entrance: "Check in at the first cabin, which has a lamp outside.",
  },
  Place {
    id: :loft,
    name: "The Loft",
    short_name: "The Loft",
    phone: "555-0139",
    corner: corner(7, 0),
    closes: am(12),
    usual_chance: 70,
    takes_pets: true,
    needs: [:young, :can_climb],
    entrance: "Take the stairs beside the bike shop.",
  },
  Place {
    id: :motel,
    name: "Northgate Motel Rooms",
    short_name: "Northgate",
    phone: "555-0122",
    corner: corner(10, 0),
    closes: am(1),
    usual_chance: 30,
    takes_pets: true,
    children: :welcome,
    entrance: "Ask at the night window for the county's rooms.",
  },
  Place {
    id: :county,
    name: "County Night Shelter",
    short_name: "County",
    phone: "555-0100",
    corner: corner(11, 3),
    closes: am(2),
    usual_chance: 60,
    children: :welcome,
    needs: [:has_id],
    entrance: "Use the main doors, where bags are checked.",
  },
  Place {
    id: :annex,
    name: "Open Door Annex",
    short_name: "Open Door",
    phone: "555-0177",
    corner: corner(8, 4),
    closes: am(5),
    usual_chance: 25,
    entrance: "Ring at the loading dock, on the river side.",
  },
]
