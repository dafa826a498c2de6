// Port Alder's streets. Avenues run north and south, streets run east and west, and the river can
// be crossed only at a bridge.

pub const street_names: List<Text> = [
  "Alder", "Birch", "Cedar", "Dock", "Elm", "Foundry", "Garnet", "Harbor",
]

pub const avenue_names: List<Text> = [
  "1st", "2nd", "3rd", "4th", "5th", "6th", "7th", "8th", "9th", "10th", "11th", "12th", "13th",
]

// Avenues are counted from the west, and streets from the north.
pub type Avenue = Int where 0 <= it <= 12
pub type Street = Int where 0 <= it <= 7
pub data Corner { avenue: Avenue, street: Street }

// The river runs between this avenue and the next one to the east.
pub const west_bank: Avenue = 8
pub const north_bridge: Street = 2
pub const south_bridge: Street = 5

pub fn corner(avenue: Avenue, street: Street) -> Corner { Corner { avenue, street } }

pub fn Corner.text(self) -> Text { "{street_names[@street]} St & {avenue_names[@avenue]} Ave" }

// A way along one avenue to the street `via`, along that street, and then along another avenue.
// Any of the three may have no length.
pub data Path { from: Corner, via: Street, to: Corner }

pub fn Path.corners(self) -> List<Corner> {
  [@from, corner(@from.avenue, @via), corner(@to.avenue, @via), @to]
}

pub fn Path.blocks(self) -> Int {
  claim 0 <= result <= 26

  (@from.street - @via).abs() + (@from.avenue - @to.avenue).abs() + (@via - @to.street).abs()
}

fn crosses_river(from: Corner, to: Corner) -> Bool {
  (from.avenue <= west_bank) != (to.avenue <= west_bank)
}

spec fn stays_dry(path: Path) -> Bool {
  (west, east) = (min(path.from.avenue, path.to.avenue), max(path.from.avenue, path.to.avenue))
  not (west <= west_bank < east) or path.via == north_bridge or path.via == south_bridge
}

pub fn shortest_path(from: Corner, to: Corner) -> Path {
  claim result.from == from and result.to == to and stays_dry(result)
  claim every other: Path {
    if other.from == from and other.to == to and stays_dry(other) {
      result.blocks() <= other.blocks()
    }
  }

  if not crosses_river(from, to) { return Path { from, via: from.street, to } }
  north = Path { from, via: north_bridge, to }
  south = Path { from, via: south_bridge, to }
  if north.blocks() < south.blocks() { north } else { south }
}

// A straight part of a path, such as three blocks north on 5th Ave to Birch St.
pub data Stretch { blocks: Int, heading: Text, along: Text, until: Text, has_bridge: Bool }

pub fn Path.stretches(self) -> List<Stretch> {
  // With no street to follow, the two parts on the avenue are one.
  if @from.avenue == @to.avenue { return [stretch(@from, @to)].filter(part => part.blocks > 0) }
  corners = @corners()
  [0, 1, 2].map(i => stretch(corners[i], corners[i + 1])).filter(part => part.blocks > 0)
}

fn stretch(from: Corner, to: Corner) -> Stretch {
  street = "{street_names[to.street]} St"
  avenue = "{avenue_names[to.avenue]} Ave"
  if from.avenue == to.avenue {
    heading = if to.street < from.street { "north" } else { "south" }
    blocks = (to.street - from.street).abs()
    return Stretch { blocks, heading, along: avenue, until: street, has_bridge: false }
  }

  heading = if to.avenue < from.avenue { "west" } else { "east" }
  blocks = (to.avenue - from.avenue).abs()
  Stretch { blocks, heading, along: street, until: avenue, has_bridge: crosses_river(from, to) }
}

pub fn Stretch.text(self) -> Text {
  bridge = if @has_bridge { ", over the bridge," } else { "" }
  "{@blocks.with_noun("block", "blocks")} {@heading} on {@along}{bridge} to {@until}"
}
