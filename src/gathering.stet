// Finds the occasions that a gather may regroup, and gives their pictures new homes.
import ./catalog { Catalog }
import ./chat { Digest }
import ./folders
import ./greetings
import ./moving { Move, folders_left, send_pictures_home }
import ./names
import ./picture { Home, OccasionId }
import ./replies
import ./survey { Survey }
import ./timeline { Post, Timeline }
import ./trips { Occasion }

// Returns where a gather sends the occasions in the `open` folders. It tries the run on a copy of
// the catalog until another gather would do nothing, so that each picture moves once on the disk.
pub fn rehearse(catalog: Catalog, survey: Survey, open: Set<Text>) -> Map<Text, Text> {
  claim every from, _ in result { open.has(from) }

  var trial = copy catalog, taken = copy survey.taken, destinations = Map<Text, Text>()
  loop {
    for move in send_pictures_home(edit trial, open, true, edit taken) {
      trial.record_move(trial.files[move.from], move.from, move.to)
    }

    folders.follow_fully(edit trial, survey)
    rest = unfinished(trial, survey, open)
    step = if rest.is_empty() { choose(trial, survey, open) } else { rest }
    if step.all((from, to) => destinations.get(from) == to) { return destinations }
    regroup(edit trial, step)
    for _, edit to in destinations { to = step.get(to) else continue }
    for from, to in step { destinations[from] = to }
  }
}

// Returns where the occasions in the `open` folders go, by their folders. The catalog has to show
// the album with its new pictures already sorted.
fn choose(catalog: Catalog, survey: Survey, open: Set<Text>) -> Map<Text, Text> {
  claim every from, _ in result { open.has(from) }

  last_entry = catalog.chat.entries.last() else return Map()
  trips.destinations(occasions_in(catalog, open), last_entry.message.time)
    .filter((_, to) => not survey.was_skipped(to))
}

// Returns what's left of a gather that was cut short. Its choices can't be made again, since the
// occasions that it had begun to move have changed.
fn unfinished(catalog: Catalog, survey: Survey, open: Set<Text>) -> Map<Text, Text> {
  claim every from, _ in result { open.has(from) }

  in_use = folders_in_use(catalog, open)
  Map.of_pairs(catalog.pictures.filter_map((digest, picture) => {
    (from, to) = (try catalog.folder_of(digest), names.folder_of(try picture.bound_for))
    can_take = in_use.has(to) or (names.is_month_folder(to) and not survey.was_skipped(to))
    if in_use.has(from) and can_take { (from, Text(to)) } else { none }
  }))
}

fn folders_in_use(catalog: Catalog, open: Set<Text>) -> Set<Text> {
  claim every folder in result { open.has(folder) }

  open.intersection(Set.of(catalog.pictures.keys().filter_map(digest => catalog.folder_of(digest))))
}

// Returns the occasions whose folders are open and have pictures, in order of their first pictures.
fn occasions_in(catalog: Catalog, open: Set<Text>) -> List<Occasion> {
  claim every occasion in result { open.has(occasion.folder) }

  in_use = folders_in_use(catalog, open)

  // A favorite keeps its home when it proves to be a greeting.
  left_out = greetings.find(catalog.chat)
  posts = Timeline.of(catalog.chat, catalog.greetings()).posts
  var members = Map<Text, List<Size>>()
  for at, post in posts {
    invariant every folder, _ in members { open.has(folder) }

    folder = catalog.pictures[post.picture].home.folder() else continue
    if in_use.has(folder) and not left_out.has(post.picture) {
      members.get_or_insert(folder, []).push(at)
    }
  }

  sendings = catalog.chat.sendings()
  senders = Map.of_pairs(sendings.map((picture, positions) => {
    (picture, positions.map(at => catalog.chat.entries[at].message.sender))
  }))

  late = late_replies(catalog, posts, sendings)
  var found = List<(Size, Occasion)>()  // each with the position of its first post
  for folder, all in members {
    invariant every done in found { open.has(done.1.folder) }

    on_time = all.filter(at => not late.has(posts[at].picture))
    dated = if on_time.is_empty() { all } else { on_time }
    (first, last) = (posts[dated[0]], posts[dated[dated.size - 1]])
    occasion = Occasion {
      folder,
      first: first.time,
      last: last.time,
      first_sender: senders[first.picture][0],
      senders: Set.of(all.flat_map(at => senders[posts[at].picture])),
      pictures: all.size,
      is_trip: catalog.trip_folders.has(folder),
    }

    found.push((dated[0], occasion))
  }

  found.sorted_by(((position, _)) => position).map(((_, occasion)) => occasion)
}

// A late reply starts a burst of its own once its original proves to be a greeting. It's still in
// the original's occasion, which it mustn't stretch into a trip.
fn late_replies(catalog: Catalog, posts: [Post], sendings: Map<Digest, List<Size>>) -> Set<Digest> {
  answered = replies.answered(catalog.chat)
  var late = Set<Digest>(), first_bursts = Map<OccasionId, Size>()
  for post in posts {
    occasion = catalog.pictures[post.picture].occasion() else continue
    first_burst = first_bursts.get_or_insert(occasion, post.burst)
    answers_greeting = post.answers is none
      and answered[sendings[post.picture][0]] is some(original)
      and catalog.chat.entries[original].picture is not none
    if post.is_late or (answers_greeting and post.burst != first_burst) { late.add(post.picture) }
  }

  late
}

spec fn is_regrouped(was: Home, now: Home, destinations: Map<Text, Text>) -> Bool {
  if was is :occasion(from) and destinations.get(from) is some(to) {
    now is :occasion(folder) and folder == to
  } else {
    now == was
  }
}

// Changes the home of all that belongs to these folders' occasions, so that a reply to a favorite
// or to a deleted picture finds the new folder too.
pub fn regroup(edit catalog: Catalog, destinations: Map<Text, Text>) {
  claim catalog.has_same_places(old catalog)
  claim identical(catalog.made_folders, old catalog.made_folders)

  // No occasion is split, and no other home changes.
  claim every digest, was in old catalog.pictures {
    is_regrouped(was.home, catalog.home_of(digest), destinations)
  }

  unused = (catalog.pictures.filter_map((_, picture) => picture.gathered_as).max() else 0) + 1
  var numbers = Map<Text, Int>()
  for _, edit picture in catalog.pictures {
    invariant every digest, was in old catalog.pictures {
      catalog.pictures.get(digest) is some(now)
        and if _rest.has(digest) {
          now.home == was.home
        } else {
          is_regrouped(was.home, now.home, destinations)
        }
    }

    from = picture.home.folder() else continue
    folder = destinations.get(from) else continue
    number = picture.gathered_as else numbers.get_or_insert(from, unused + numbers.size)
    picture.join(OccasionId { folder, gathered_as: number })
  }

  catalog.trip_folders.add_all(catalog.made_folders.intersection(Set.of(destinations.values())))
}

// Returns the folders that these moves may empty, and those that an earlier gather had yet to
// remove when it was cut short.
pub fn folders_to_remove(catalog: Catalog, survey: Survey, moves: [Move]) -> Set<Text> {
  catalog.vacated.filter(folder => survey.contents.has(folder)).union(folders_left(moves))
}
