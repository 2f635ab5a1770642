// Hour 0 is the start of 10 June 2021.
fn at_hour(hour: Int) -> Moment { Moment.from_seconds(1_623_283_200) + 1h * hour }

// An occasion from noon on one day to noon on another, counted from 10 June.
fn occasion(
  folder: Str,
  first_day: Int,
  last_day: Int,
  pictures: Int,
  sender: Str = "Ana",
) -> Occasion {
  Occasion {
    folder,
    first: at_hour(first_day * 24 + 12),
    last: at_hour(last_day * 24 + 12),
    first_sender: sender,
    senders: Set.of([Text(sender)]),
    pictures,
  }
}

fn gathered(occasions: [Occasion], last_message: Moment = at_hour(9999)) -> Text {
  destinations(occasions, last_message).map((from, to) => "{from}>{to}").join(" ")
}

test "big occasions on three days running are a trip, and on two they aren't" {
  (a, b) = (occasion("a", 0, 0, 3), occasion("b", 1, 1, 3))
  expect gathered([]) == "" and gathered([a, b]) == ""
  expect gathered([a, b, occasion("c", 2, 2, 3)]) == "a>a b>a c>a"
  expect gathered([a, b, occasion("c", 3, 3, 3)]) == ""
  expect gathered([a, b, occasion("c", 2, 2, 2)]) == "c>2021-06 everyday"
}

test "a chain covers 21 days at most, unless it's one occasion" {
  expect gathered([occasion("a", 0, 19, 3), occasion("b", 20, 20, 3)]) == "a>a b>a"
  expect gathered([occasion("a", 0, 19, 3), occasion("b", 20, 21, 3)]) == "a>a"
  expect gathered([occasion("a", 0, 30, 3), occasion("b", 5, 5, 3)]) == "a>a"
}

test "a small occasion joins the earliest trip that has its days and its sender" {
  (first, second) = (occasion("a", 0, 20, 3), occasion("b", 20, 22, 3))
  expect gathered([first, second, occasion("s", 20, 20, 1)]).ends_with("s>a")
  expect gathered([first, second, occasion("s", 20, 21, 2)]).ends_with("s>b")
  expect gathered([first, second, occasion("s", 22, 23, 2)]).ends_with("s>2021-07 everyday")
  expect gathered([first, occasion("s", 20, 21, 2, "Gran")]).ends_with("s>2021-06 everyday")
}

test "a small occasion waits until the chat is over 10 hours past it, even during a trip" {
  occasions = [occasion("a", 0, 2, 3), occasion("s", 2, 2, 1)]
  expect gathered(occasions, at_hour(70)) == "a>a"
  expect gathered(occasions, at_hour(70) + 1s) == "a>a s>a"
}

test "an earlier trip is big, however few pictures it has left" {
  expect gathered([Occasion { ..occasion("a", 0, 0, 1), is_trip: true }]) == ""
}

type Person = ana | ben | gran
type Gap = Int where 0 <= it <= 50
type Hours = Int where 0 <= it <= 550
type Count = Int where 1 <= it <= 4

data Drawn { gap: Gap, hours: Hours, pictures: Count, sender: Person, other: Person }

fn days_covered(occasions: [Occasion]) -> List<time.Date> {
  first = occasions.map(one => one.first).min() else panic("no occasions")
  last = occasions.map(one => one.last).max() else panic("no occasions")
  time.date(first).through(time.date(last))
}

// The rules for trips in NOTES.md, with each chain's days written out.
fn model(occasions: [Occasion], last_message: Moment) -> Map<Text, Text> {
  var chains = List<List<Occasion>>()
  for big in occasions.filter(one => one.pictures >= 3) {
    before = chains.pop() else []
    is_next = not before.is_empty() and days_covered(before).any(day => {
      day == time.date(big.first) or day.plus_days(1) == time.date(big.first)
    })

    if is_next and days_covered(before + [big]).size <= 21 {
      chains.push(before + [big])
    } else {
      chains.append(if before.is_empty() { [[big]] } else { [before, [big]] })
    }
  }

  trips = chains.filter(chain => days_covered(chain).size >= 3)
  Map.of_pairs(occasions.filter_map(one => {
    if one.pictures >= 3 {
      return trips.first_where(trip => trip.has(one)).map(trip => (one.folder, trip[0].folder))
    }

    if one.last + 10h >= last_message { return none }
    trip = trips.first_where(trip => {
      days_covered([one]).all(day => days_covered(trip).has(day))
        and trip.any(big => big.senders.has(one.first_sender))
    })

    month = "{"{one.first}"[..7]} everyday"
    (one.folder, if trip is some(joined) { joined[0].folder } else { month })
  }))
}

test "the rules agree with a plain model" (drawn: List<Drawn>, quiet: Gap) {
  var occasions = List<Occasion>(), hour = 0
  for at, one in drawn {
    hour += one.gap
    occasions.push(Occasion {
      folder: "{at}",
      first: at_hour(hour),
      last: at_hour(hour + one.hours),
      first_sender: one.sender.name,
      senders: Set.of([Text(one.sender.name), Text(one.other.name)]),
      pictures: one.pictures,
    })
  }

  last_message = (occasions.map(one => one.last).max() else at_hour(0)) + 1h * quiet
  expect destinations(occasions, last_message) == model(occasions, last_message)
}
