// The parties that have left for held beds, and aren't yet known to be in them.
import json { Json }
import ./directory { PlaceId }
import ./ledger { Hold }
import ./night { Minute }
import ./party { Party }

const minutes_until_late = 15

// All that's kept to help a party again if it's turned away. It has no personal answer in it.
pub data Past {
  is_slow: Bool,
  not_for_party: List<PlaceId>,
  ever_not_for_party: List<PlaceId>,
  turned_away_by: List<PlaceId>,
}

pub Past is Json {
  not_for_party as "refused_by"
  ever_not_for_party as "ever_refused_by"
}

// What's noted as a party leaves.
pub data Departure { due: Minute, past: Past }

// A party that's on its way. `id` is its hold's, and a party that left later has a larger one.
pub data Expected { key id: Int, hold: Hold, due: Minute }

pub fn Expected.is_late(self, now: Minute) -> Bool {
  claim result == (now >= @due + 15 or now >= @hold.place.details().closes)

  now >= min(@due + minutes_until_late, @hold.place.details().closes)
}

// A party that's waiting at the door that turned it away. `id` is that of the hold that it had.
pub data Stranded { key id: Int, guest: Int, party: Party, at: PlaceId, past: Past }
