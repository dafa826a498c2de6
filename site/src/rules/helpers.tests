import ./directory
import ./night { Minute, pm }
import ./party { Party }
import ./prospects { Search }
import ./questions { Replies }
import ./travel { Mode, Travel }

// The couple are at our door, and haven't been asked anything personal.
pub fn couple_with_dog(now: Minute = pm(9), mode: Mode = :foot) -> Search {
  Search {
    party: Party { adults: 2, pets: 1 },
    replies: Replies {},
    travel: Travel { mode },
    not_for_party: [],
    from: directory.home,
    now,
  }
}
