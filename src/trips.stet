// The rules by which occasions are gathered into trips, and into a folder for each month.
import time
import ./names

const pictures_in_big_occasion = 3
const min_trip_days = 3
const max_chain_days = 21
const party_pause = 10h  // A small occasion that's this recent may be the start of a party.

// `first` and `last` are the times of its first and last pictures, leaving out late replies.
pub data Occasion {
  folder: Text,
  first: Moment,
  last: Moment,
  first_sender: Text,
  senders: Set<Text>,
  pictures: Int,
  is_trip: Bool = false,  // An earlier gather made it.
}

fn Occasion.is_big(self) -> Bool { @is_trip or @pictures >= pictures_in_big_occasion }

fn day_of(moment: Moment) -> Int { time.date(moment).day_number() }

// Big occasions that follow one another. `folder` is the first one's.
data Chain { folder: Text, first_day: Int, last_day: Int, members: List<Occasion> }

fn Chain.is_continued_by(self, next: Occasion) -> Bool {
  day_of(next.first) <= @last_day + 1
    and max(@last_day, day_of(next.last)) - @first_day + 1 <= max_chain_days
}

fn Chain.takes(self, small: Occasion) -> Bool {
  @first_day <= day_of(small.first)
    and day_of(small.last) <= @last_day
    and @members.any(member => member.senders.has(small.first_sender))
}

// Whether the chain has only these occasions, and is named after the first of its own. It's within
// its days, which are 21 at most unless it has just one.
spec fn Chain.is_made_of(self, big: [Occasion]) -> Bool {
  @members.size > 0
    and @folder == @members[0].folder
    and @first_day == day_of(@members[0].first)
    and (@members.size == 1 or @last_day - @first_day < 21)
    and every member in @members { big.has(member) and day_of(member.last) <= @last_day }
}

fn chains_of(big: [Occasion]) -> List<Chain> {
  claim every chain in result { chain.is_made_of(big) }

  var chains = List<Chain>()
  for occasion in big {
    (first_day, last_day) = (day_of(occasion.first), day_of(occasion.last))
    if chains.last() is some(latest) and latest.is_continued_by(occasion) {
      edit chain = chains[chains.size - 1]
      chain.last_day = max(chain.last_day, last_day)
      chain.members.push(occasion)
    } else {
      chains.push(Chain { folder: occasion.folder, first_day, last_day, members: [occasion] })
    }
  }

  chains
}

// A big occasion never goes to a month's folder, or to another that began 21 days or more before it
// ended. A small one only goes once the chat is over 10 hours past it, to its month or a big one.
spec fn Occasion.may_go_to(
  self,
  folder: Text,
  occasions: [Occasion],
  last_message: Moment,
) -> Bool {
  if @pictures >= 3 or @is_trip {
    folder == @folder or any first in occasions {
      first.folder == folder
        and (first.pictures >= 3 or first.is_trip)
        and day_of(@last) - day_of(first.first) < 21
    }
  } else {
    last_message - @last > 10h
      and (folder == names.month_folder(time.date(@first)) or any first in occasions {
        first.folder == folder and (first.pictures >= 3 or first.is_trip)
      })
  }
}

// Returns where each occasion that's gathered goes, by its folder. A trip's first occasion goes to
// its own. The occasions have to be in order of their first pictures.
pub fn destinations(occasions: [Occasion], last_message: Moment) -> Map<Text, Text> {
  claim every from, to in result {
    any occasion in occasions {
      occasion.folder == from and occasion.may_go_to(to, occasions, last_message)
    }
  }

  // No small occasion is left out, once the chat is over 10 hours past it.
  claim every occasion in occasions {
    if occasion.pictures < 3 and not occasion.is_trip and last_message - occasion.last > 10h {
      result.has(occasion.folder)
    }
  }

  big = occasions.filter(occasion => occasion.is_big())
  trips = chains_of(big).filter(chain => chain.last_day - chain.first_day + 1 >= min_trip_days)

  prove every trip in trips {
    trip.is_made_of(big) and any first in occasions { first == trip.members[0] and first.is_big() }
  }

  var chosen = Map<Text, Text>()
  for trip in trips {
    invariant every from, to in chosen {
      any one in occasions {
        one.folder == from and one.may_go_to(to, occasions, last_message)
      }
    }

    for member in trip.members {
      prove occasions.has(member) and member.may_go_to(trip.folder, occasions, last_message)
      chosen[member.folder] = trip.folder
    }
  }

  for occasion in occasions {
    if occasion.is_big() or last_message - occasion.last <= party_pause { continue }
    chosen[occasion.folder] = trips.first_where(trip => trip.takes(occasion))?.folder
      else names.month_folder(time.date(occasion.first))
  }

  chosen
}
