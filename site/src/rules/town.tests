fn turns(from: Corner, to: Corner) -> List<Text> {
  shortest_path(from, to).stretches().map(part => part.text())
}

expect corner(4, 4).text() == "Elm St & 5th Ave"
expect turns(corner(4, 4), corner(4, 4)).is_empty()
expect turns(corner(4, 4), corner(4, 3)) == ["1 block north on 5th Ave to Dock St"]

test "a path on one bank follows a street and then an avenue" {
  expect turns(corner(4, 4), corner(2, 1))
    == ["2 blocks west on Elm St to 3rd Ave", "3 blocks north on 3rd Ave to Birch St"]
}

test "a path to the other bank goes round by the nearer bridge" {
  expect turns(corner(8, 4), corner(9, 4)) == [
    "1 block south on 9th Ave to Foundry St",
    "1 block east on Foundry St, over the bridge, to 10th Ave",
    "1 block north on 10th Ave to Elm St",
  ]
}

test "following the directions leads to the right corner" (from: Corner, to: Corner) {
  path = shortest_path(from, to)
  var avenue: Int = from.avenue, street: Int = from.street
  for part in path.stretches() {
    match part.heading {
      "north" => street -= part.blocks
      "south" => street += part.blocks
      "west" => avenue -= part.blocks
      else => avenue += part.blocks
    }
  }

  expect avenue == to.avenue and street == to.street
  expect path.stretches().sum(part => part.blocks) == path.blocks()
}
