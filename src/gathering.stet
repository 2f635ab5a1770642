// Finds the occasions that a gather may regroup, and gives their pictures new homes.
import ./catalog { Catalog }
import ./greetings
import ./survey { Survey }
import ./timeline { Post, Timeline }
import ./trips { Occasion }

// Returns where the occasions in the `open` folders go, by their folders. The catalog has to show
// the album with its new pictures already sorted.
pub fn choose(catalog: Catalog, survey: Survey, open: Set<Text>) -> Map<Text, Text> {
  last_entry = catalog.chat.entries.last() else return Map()
  trips.destinations(occasions_in(catalog, open), last_entry.message.time)
    .filter((_, to) => not survey.was_skipped(to))
}

// Returns the occasions whose folders are open and have pictures, in order of their first pictures.
fn occasions_in(catalog: Catalog, open: Set<Text>) -> List<Occasion> {
  in_use = open.intersection(
    Set.of(catalog.pictures.keys().filter_map(digest => catalog.folder_of(digest)))
  )

  // A favorite keeps its home when it proves to be a greeting.
  left_out = greetings.find(catalog.chat)
  posts = Timeline.of(catalog.chat, catalog.greetings()).posts
  var members = Map<Text, List<Size>>()
  for at, post in posts {
    folder = catalog.pictures[post.picture].home.folder() else continue
    if in_use.has(folder) and not left_out.has(post.picture) {
      members.get_or_insert(folder, []).push(at)
    }
  }

  senders = Map.of_pairs(catalog.chat.sendings().map((picture, positions) => {
    (picture, positions.map(at => catalog.chat.entries[at].message.sender))
  }))

  var found = List<(Size, Occasion)>()
  for folder, all in members {
    on_time = all.filter(at => not posts[at].is_late)
    dated = if on_time.is_empty() { all } else { on_time }
    (first, last) = (posts[dated[0]], posts[dated[dated.size - 1]])
    found.push(
      (
        dated[0],
        Occasion {
          folder,
          first: first.time,
          last: last.time,
          first_sender: senders[first.picture][0],
          senders: Set.of(all.flat_map(at => senders[posts[at].picture])),
          pictures: all.size,
          is_trip: catalog.trip_folders.has(folder),
        },
      )
    )
  }

  found.sorted_by(((position, _)) => position).map(((_, occasion)) => occasion)
}

// Changes the home of all that belongs to these folders' occasions, so that a reply to a favorite
// or to a deleted picture finds the new folder too.
pub fn regroup(edit catalog: Catalog, destinations: Map<Text, Text>) {
  for _, edit picture in catalog.pictures {
    picture.home = :occasion(destinations.get(picture.home.folder() else continue) else continue)
  }

  for _, to in destinations {
    if catalog.made_folders.has(to) { catalog.trip_folders.add(to) }
  }
}
