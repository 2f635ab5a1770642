// The rules by which occasions are gathered into trips, and into a folder for each month.
import time
import ./names

const pictures_in_big_occasion = 3
const min_trip_days = 3
const max_chain_days = 21
const party_pause = 10h  // A small occasion that's this recent may be the start of a party.

// `first` and `last` are the times of its first and last pictures, leaving out late replies.
pub data Occasion {
  folder: Text,
  first: Moment,
  last: Moment,
  first_sender: Text,
  senders: Set<Text>,
  pictures: Int,
  is_trip: Bool = false,  // An earlier gather made it.
}

fn Occasion.is_big(self) -> Bool { @is_trip or @pictures >= pictures_in_big_occasion }

fn day_of(moment: Moment) -> Int { time.date(moment).day_number() }

// Big occasions that follow one another. `folder` is the first one's.
data Chain { folder: Text, first_day: Int, last_day: Int, members: List<Occasion> }

fn Chain.is_continued_by(self, next: Occasion) -> Bool {
  day_of(next.first) <= @last_day + 1
    and max(@last_day, day_of(next.last)) - @first_day + 1 <= max_chain_days
}

fn Chain.takes(self, small: Occasion) -> Bool {
  @first_day <= day_of(small.first)
    and day_of(small.last) <= @last_day
    and @members.any(member => member.senders.has(small.first_sender))
}

fn chains_of(big: [Occasion]) -> List<Chain> {
  var chains = List<Chain>()
  for occasion in big {
    (first_day, last_day) = (day_of(occasion.first), day_of(occasion.last))
    if chains.last() is some(latest) and latest.is_continued_by(occasion) {
      edit chain = chains[chains.size - 1]
      chain.last_day = max(chain.last_day, last_day)
      chain.members.push(occasion)
    } else {
      chains.push(Chain { folder: occasion.folder, first_day, last_day, members: [occasion] })
    }
  }

  chains
}

// Returns where each occasion that's gathered goes, by its folder. A trip's first occasion goes to
// its own. The occasions have to be in order of their first pictures.
pub fn destinations(occasions: [Occasion], last_message: Moment) -> Map<Text, Text> {
  trips = chains_of(occasions.filter(occasion => occasion.is_big()))
    .filter(chain => chain.last_day - chain.first_day + 1 >= min_trip_days)

  var chosen = Map<Text, Text>()
  for trip in trips {
    for member in trip.members { chosen[member.folder] = trip.folder }
  }

  for occasion in occasions {
    if occasion.is_big() or last_message - occasion.last <= party_pause { continue }
    chosen[occasion.folder] = trips.first_where(trip => trip.takes(occasion))?.folder
      else names.month_folder(time.date(occasion.first))
  }

  chosen
}
