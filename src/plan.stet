// Decides where each file goes, without touching the disk.
import ./catalog { Catalog }
import ./chat { Digest }
import ./folders
import ./greetings
import ./homes
import ./names { Taken }
import ./picture { Dating }
import ./replies
import ./sightings
import ./survey { Survey }
import ./timeline { Post, Timeline }
import ./titles { Vocabulary }

pub type Reason =
  | home        // The picture goes to its occasion, or to the greetings.
  | extra_copy  // An export brought a picture that's in the album.
  | came_back   // An export brought a picture that the family had removed.

pub data Move { from: Text, to: Text, reason: Reason }

// The file at `path` should have the time of its first message, which was `sent`.
pub data Redating { path: Text, sent: Moment }

// `unsent` counts the pictures at the top that no message sent.
pub data Plan { redatings: List<Redating>, moves: List<Move>, unsent: Int }

// Whether the move goes to the folder that its reason calls for.
pub spec fn Move.goes_where_it_belongs(self, catalog: Catalog) -> Bool {
  match @reason {
    :home => catalog.picture_at(@from) is some(picture)
      and picture.moving_to == @to
      and match picture.home {
        :occasion(folder) => names.folder_of(@to) == folder
        :greetings => names.folder_of(@to) == catalog.greetings_folder
        :undecided => false
      }
    :extra_copy => names.folder_of(@to) == names.copies_folder
    :came_back => names.folder_of(@to) == names.removed_folder
  }
}

// Returns the work to do, and notes in the catalog where each picture is about to go.
pub fn make(edit catalog: Catalog, survey: Survey, has_new_export: Bool) -> Plan {
  // A file that a person has moved or renamed since the last run isn't moved, and nor is a picture
  // that's where they put it earlier.
  claim every move in result.moves {
    survey.files.get(move.from) is some(file) and (old catalog).may_move(move.from, file)
  }

  claim every move in result.moves { not catalog.is_placed(move.from) }
  claim catalog.keeps_placed(old catalog)

  claim every move in result.moves { move.goes_where_it_belongs(catalog) }

  // Nothing is taken out of a folder but a greeting.
  claim every move in result.moves {
    names.is_at_top(move.from)
      or (move.reason is :home
        and catalog.picture_at(move.from) is some(picture)
        and picture.home is :greetings)
  }

  // A new reply has the same home as the picture that it answers, unless either is a greeting.
  claim every at in 0..catalog.chat.entries.size {
    if replies.pictures_at(catalog.chat, replies.answered(catalog.chat), at)
          is some((reply, original))
        and not (old catalog.pictures).has(reply)
        and catalog.pictures.get(reply) is some(picture)
        and picture.standing is :waiting {
      picture.home is :greetings
        or catalog.home_of(original) is :greetings
        or picture.home == catalog.home_of(original)
    }
  }

  // The home of a picture that we sorted is the folder that it's in, unless it's a greeting.
  claim every digest, picture in catalog.pictures {
    if picture.standing is :sorted and catalog.folder_of(digest) is some(folder) {
      picture.home is :greetings or picture.home == :occasion(folder)
    }
  }

  earlier_greetings = catalog.pictures_in(catalog.greetings_folder)
  unpacked = sightings.update(edit catalog, survey, has_new_export)
  folders.follow(edit catalog, survey, earlier_greetings)
  find_greetings(edit catalog)
  var taken = copy survey.taken
  find_occasions(edit catalog, edit taken)
  var moves = send_pictures_home(edit catalog, edit taken)
  moves.append(set_aside(catalog, unpacked, edit taken))
  unsent = catalog.files.count((path, file) => {
    names.is_at_top(path) and not catalog.pictures.has(file.digest)
  })

  Plan { redatings: wrong_times(catalog, moves), moves, unsent }
}

// A removed picture that has come back isn't at its own path, but at one that's about to move.
fn wrong_times(catalog: Catalog, moves: [Move]) -> List<Redating> {
  returns = moves.filter(move => move.reason is :came_back)
  returned = Map.of(returns, move => (catalog.files[move.from].digest, move.from))
  catalog.chat.sendings().filter_map((digest, positions) => {
    picture = catalog.pictures[digest]
    path = if catalog.file_of(digest) is none { try returned.get(digest) } else { picture.path }
    sent = catalog.chat.entries[positions[0]].message.time
    is_right = picture.dating == Dating { sent, modified: catalog.files[path].stat.modified }
    if is_right { none } else { Redating { path, sent } }
  })
}

// If the family keeps a greeting with an occasion, it's part of that occasion.
fn find_greetings(edit catalog: Catalog) {
  claim catalog.has_same_places(old catalog)
  claim every digest, now in catalog.pictures {
    now.home is :greetings or now.home == (old catalog).home_of(digest)
  }

  for digest in greetings.find(catalog.chat) {
    edit picture = catalog.pictures[digest]
    if picture.standing is not :placed or picture.home is :undecided { picture.home = :greetings }
  }
}

fn find_occasions(edit catalog: Catalog, edit taken: Taken) {
  claim catalog.has_same_places(old catalog)

  // A picture that already belongs to an occasion, or is a greeting, keeps that home.
  claim every digest, was in old catalog.pictures {
    was.home is :undecided or catalog.pictures[digest].home == was.home
  }

  // Every picture that was sent gets a home.
  claim every entry in catalog.chat.entries {
    if entry.picture is some(digest) {
      catalog.pictures.get(digest) is some(picture) and picture.home is not :undecided
    }
  }

  // A reply that had no home gets that of the picture that it answers, unless that's a greeting.
  claim every at in 0..catalog.chat.entries.size {
    if replies.pictures_at(catalog.chat, replies.answered(catalog.chat), at)
          is some((reply, original))
        and (old catalog).home_of(reply) is :undecided {
      catalog.home_of(original) is :greetings or catalog.home_of(reply) == catalog.home_of(original)
    }
  }

  left_out = catalog.pictures.keys().filter(digest => catalog.pictures[digest].home is :greetings)
  timeline = Timeline.of(catalog.chat, greetings: Set.of(left_out))
  vocabulary = Vocabulary.of(catalog.chat)
  kept = timeline.posts.map(post => catalog.pictures[post.picture].home.folder())
  for folder in kept.filter_map(folder => folder) { taken.add(folder) }
  posts_by_burst = timeline.posts.filter(post => not post.is_late).group_by(post => post.burst)
  chosen = homes.choose(timeline, kept, burst => {
    family_folder(catalog, posts_by_burst[burst])
      else taken.new_folder(vocabulary.title(catalog.chat, timeline.bursts[burst]))
  })

  for at, post in timeline.posts {
    invariant every i in 0..at {
      catalog.pictures.get(timeline.posts[i].picture) is some(picture)
        and picture.home == :occasion(chosen[i])
    }

    catalog.pictures[post.picture].home = :occasion(chosen[at])
  }
}

// Returns the folder in which the family had already put most of these pictures.
fn family_folder(catalog: Catalog, posts: [Post]) -> Text? {
  (folder, count) =
    try folders.most_common(posts.filter_map(post => catalog.folder_of(post.picture)))
  if count * 2 > posts.size { folder } else { none }
}

fn send_pictures_home(edit catalog: Catalog, edit taken: Taken) -> List<Move> {
  claim catalog.has_same_places(old catalog)
  claim catalog.greetings_folder == old catalog.greetings_folder
  claim every digest, was in old catalog.pictures { catalog.pictures[digest].home == was.home }

  // Only a new picture or a sorted greeting is sent anywhere, so none that a person has placed.
  claim every move in result {
    any _, picture in old catalog.pictures {
      picture.path == move.from
        and (picture.standing is :waiting
          or (picture.standing is :sorted and picture.home is :greetings))
    }
  }

  claim every move in result {
    move.reason is :home
      and move.goes_where_it_belongs(catalog)
      and catalog.picture_at(move.from) is some(picture)
      and picture.may_move()
  }

  var moves = List<Move>()
  for digest, edit picture in catalog.pictures {
    invariant every move in moves {
      move.reason is :home
        and catalog.files.get(move.from) is some(file)
        and not _rest.has(file.digest)
        and move.goes_where_it_belongs(catalog)
        and catalog.picture_at(move.from) is some(moved)
        and moved.may_move()
    }

    if not picture.may_move() or catalog.files.get(picture.path)?.digest != digest { continue }
    folder = match picture.home {
      :occasion(folder) => folder
      :greetings => catalog.greetings_folder
      :undecided => panic("a picture that a message sent is a greeting or in a burst")
    }

    if names.folder_of(picture.path) == folder { continue }
    to = taken.new_file(folder, names.file_name(picture.path))
    picture.send_to(to)
    moves.push(Move { from: picture.path, to, reason: :home })
  }

  moves
}

// Clears away the files of an export that aren't new. A picture that the family has removed isn't
// put back, but nor is it hidden among the copies, since this may be the only one.
fn set_aside(catalog: Catalog, unpacked: Set<Text>, edit taken: Taken) -> List<Move> {
  claim every move in result { unpacked.has(move.from) and not catalog.is_placed(move.from) }
  claim every move in result {
    move.reason is not :home
      and if names.is_at_top(move.from) { move.goes_where_it_belongs(catalog) }
  }

  var moves = List<Move>(), returned = Set<Digest>()
  for path in unpacked {
    digest = catalog.files[path].digest
    picture = catalog.pictures.get(digest) else continue
    if picture.path == path { continue }
    is_only_copy = catalog.file_of(digest) is none and not returned.has(digest)
    if is_only_copy { returned.add(digest) }
    folder = if is_only_copy { names.removed_folder } else { names.copies_folder }
    reason: Reason = if is_only_copy { :came_back } else { :extra_copy }
    moves.push(Move { from: path, to: taken.new_file(folder, path), reason })
  }

  moves
}
