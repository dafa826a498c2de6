import ./directory { PlaceId }
import ./questions { Reply }

fn bar_at(id: PlaceId, party: Party, gender: Reply = :unasked) -> Bar? {
  var replies = Replies {}
  replies.set(:gender, gender)
  bar(id.details(), party, replies)
}

test "pets and children are barred only where the directory says so" {
  expect bar_at(:annex, Party { adults: 2, pets: 1 }) == :pets
  expect bar_at(:boathouse, Party { adults: 2, pets: 1 }) is none
  expect bar_at(:boathouse, Party { adults: 1, children: 1 }) == :children
  expect bar_at(:juniper, Party { adults: 1 }) == :families_only
  expect bar_at(:juniper, Party { adults: 1, children: 1 }) is none
}

test "a place for women is ruled out by an answer, and not by a refusal to give one" {
  alone = Party { adults: 1 }
  expect bar_at(:marigold, alone, gender: :told(:men)) == :rule(:women)
  expect bar_at(:marigold, alone, gender: :told(:women)) is none
  expect bar_at(:marigold, alone, gender: :declined) is none
}

test "a declined question needs a check, and isn't asked again" {
  var replies = Replies {}
  replies.set(:gender, :declined)
  expect first_unasked(PlaceId.harbor.details(), replies) == :sober
  replies.set(:sober, :told(:sober))
  expect first_unasked(PlaceId.harbor.details(), replies) is none
  expect checks(PlaceId.harbor.details(), replies) == [:men]
}
