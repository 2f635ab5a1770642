// Decides where each file goes, without touching the disk.
part plan_terms

import ./catalog { Catalog }
import ./chat { Digest }
import ./export { Message }
import ./favorites { Layout }
import ./folders
import ./gathering
import ./homes
import ./names { Taken }
import ./ownership
import ./picture { Dating, Picture }
import ./replies
import ./sightings
import ./survey { File, Survey }
import ./top_files

pub type Reason =
  | home        // The picture goes to its occasion, or to the greetings.
  | extra_copy  // An export brought a picture that's in the album.
  | came_back   // An export brought a picture that the family had removed.

pub data Move { from: Text, to: Text, reason: Reason }

// Returns the subfolders that these moves take a file out of.
pub fn folders_left(moves: [Move]) -> Set<Text> {
  Set.of(moves.map(move => Text(names.folder_of(move.from))).filter(folder => folder != ""))
}

// The file at `path` should have the time of its first message, which was `sent`.
pub data Redating { path: Text, sent: Moment }

// `unsent` counts the pictures at the top that no message sent.
pub data Plan { redatings: List<Redating>, moves: List<Move>, unsent: Int }

// Returns the times to set once these moves have been `made`. A file that failed to move gets none
// yet, since the next run would take a file at the top that has its picture's time for a person's.
pub fn Plan.redatings_after(self, made: [Move]) -> List<Redating> {
  // Each is a planned time, for a planned file or for the place that it was moved to.
  claim every job in result {
    any planned in @redatings {
      planned.sent == job.sent
        and (planned.path == job.path
          or any move in made { move.from == planned.path and move.to == job.path })
    }
  }

  // None is left out, unless its file failed to move.
  claim every planned in @redatings {
    if @moves.all(move => move.from != planned.path) { result.has(planned) }
  }

  claim every move in made {
    if @redatings.any(planned => planned.path == move.from) {
      any job in result { job.path == move.to }
    }
  }

  leaving = Set.of(@moves.map(move => move.from))
  times = Map.of(@redatings, job => (job.path, job.sent))
  @redatings.filter(job => not leaving.has(job.path))
    + made.filter_map(move => times.get(move.from).map(sent => Redating { path: move.to, sent }))
}

// Returns the work to do, and notes in the catalog where each picture is about to go.
pub fn make(
  edit catalog: Catalog,
  survey: Survey,
  just_shown: Set<Message>,
  is_gathering: Bool,
) -> Plan {
  // A file that a person has moved or renamed since the last run isn't moved, and nor is a picture
  // that's where they put it earlier.
  claim every move in result.moves {
    survey.files.get(move.from) is some(file) and (old catalog).may_move(survey, move.from, file)
  }

  claim every move in result.moves { not catalog.is_placed(move.from) }
  claim catalog.keeps_placed(old catalog)

  // Each move goes to the folder that was chosen, and is noted before it's made.
  claim every move in result.moves { move.goes_where_it_belongs(catalog) }

  // Nothing is taken out of a folder but a greeting, or what an interrupted move left behind. Only
  // a gather takes more, and never from a folder of the family's.
  claim every move in result.moves {
    names.is_at_top(move.from)
      or (old catalog).was_leaving(survey, move.from)
      or (move.reason is :home
        and catalog.picture_at(move.from) is some(picture)
        and picture.home is :greetings)
      or (is_gathering
        and ownership.is_open(
          names.folder_of(move.from),
          catalog,
          survey,
          sightings.half_moved(old catalog, survey),
        ))
  }

  // A new reply has the same home as the picture that it answers, unless either is a greeting.
  claim every at in 0..catalog.chat.entries.size {
    if replies.pictures_at(catalog.chat, replies.answered(catalog.chat), at)
          is some((reply, original))
        and not (old catalog.pictures).has(reply)
        and catalog.pictures.get(reply) is some(picture)
        and picture.standing is :waiting {
      picture.home is :greetings
        or catalog.home_of(original) is :greetings
        or picture.home == catalog.home_of(original)
    }
  }

  // A sorted picture's home is the folder that it's in, unless a gather moves it.
  claim every digest, picture in catalog.pictures {
    catalog.is_home_if_sorted(digest, picture)
      or (is_gathering
        and any move in result.moves { move.from == picture.path and move.reason is :home })
  }

  // Each picture is added once.
  claim keeps_each_once(result.moves, survey.files)
  claim every move in result.moves { adds_no_second_file(move, old catalog, survey) }

  // A file is only called an extra copy, which the user may delete, if its picture is kept.
  claim every move in result.moves {
    if move.reason is :extra_copy {
      catalog.picture_at(move.from) is none
        and survey.files.get(move.from) is some(file)
        and is_kept(file.digest, catalog, result.moves)
    }
  }

  // No picture that's waiting is left at the top.
  claim every digest, picture in catalog.pictures {
    if picture.standing is :waiting and catalog.has_file(digest) {
      any move in result.moves { move.from == picture.path and move.reason is :home }
    }
  }

  // Nor is an export's second file of a picture, unless it's where a person had put one.
  claim every path, file in survey.files {
    if top_files.is_from_export(old catalog, survey, path, file)
        and catalog.pictures.get(file.digest) is some(picture)
        and picture.path != path
        and not catalog.was_placed_at(path) {
      any move in result.moves { move.from == path and move.reason is not :home }
    }
  }

  // No file in a folder, and none that we filed, is matched by an undated name alone.
  claim sightings.has_sound_matches(catalog.chat, old catalog, survey, just_shown)

  // A picture's time is that of its first message.
  claim catalog.chat.keeps_messages(old catalog.chat)
  claim every job in result.redatings { job.is_first_time(catalog) }
  claim every entry in catalog.chat.entries {
    if entry.picture is some(digest) { is_dated(digest, catalog, result.redatings, result.moves) }
  }

  earlier_greetings = catalog.pictures_in(catalog.greetings_folder)
  layout = Layout.of(catalog)
  left_behind = sightings.half_moved(catalog, survey)
  unpacked = sightings.update(edit catalog, survey, just_shown)
  spec sighted = catalog
  var taken = copy survey.taken
  homes.find(edit catalog, survey, earlier_greetings, layout, edit taken)
  homeward = move_pictures(edit catalog, survey, left_behind, is_gathering, edit taken)
  spare = left_behind.union(unpacked)
  prove every path in unpacked { spare.has(path) }
  prove every path in spare {
    unpacked.has(path) or (old catalog).was_leaving(survey, path)
  }

  prove every path in spare {
    survey.files.get(path) is some(file) and (old catalog).may_move(survey, path, file)
  }

  aside = set_aside(catalog, spare, edit taken)
  prove every move in aside {
    names.is_at_top(move.from) or (old catalog).was_leaving(survey, move.from)
  }

  prove catalog.has_same_places(sighted)
  proof places_agree(catalog, sighted)
  prove every move in homeward { adds_no_second_file(move, old catalog, survey) } by {
    only_a_waiting_picture_leaves_the_top(move, old catalog, sighted, catalog, survey)
  }

  prove every move in aside { adds_no_second_file(move, old catalog, survey) }
  prove every path, file in survey.files {
    if top_files.is_from_export(old catalog, survey, path, file)
        and not catalog.was_placed_at(path) {
      spare.has(path)
    }
  }

  moves = homeward + aside
  unsent = catalog.files.count((path, file) => {
    names.is_at_top(path) and not catalog.pictures.has(file.digest)
  })

  Plan { redatings: wrong_times(catalog, moves), moves, unsent }
}

// A removed picture that has come back isn't at its own path, but at one that's about to move.
fn wrong_times(catalog: Catalog, moves: [Move]) -> List<Redating> {
  proved require keeps_each_once(moves, catalog.files)
  claim every job in result { job.is_first_time(catalog) }
  claim every entry in catalog.chat.entries {
    if entry.picture is some(digest) { is_dated(digest, catalog, result, moves) }
  }

  returns = moves.filter(move => move.reason is :came_back)
  returned = Map.of(returns, move => (catalog.files[move.from].digest, move.from))
  prove every digest, path in returned { catalog.files.get(path)?.digest == digest }
  prove every _, path in returned {
    any move in moves { move.reason is :came_back and move.from == path }
  }

  prove every move in moves {
    if move.reason is :came_back and catalog.files.get(move.from) is some(file) {
      returned.get(file.digest) == move.from
    }
  }

  sendings = catalog.chat.sendings()
  var redatings = List<Redating>()
  for digest, positions in sendings {
    invariant every job in redatings { job.is_first_time(catalog) }
    invariant every done, _ in sendings {
      _rest.has(done) or is_dated(done, catalog, redatings, moves)
    }

    picture = catalog.pictures[digest]
    path = if catalog.file_of(digest) is none {
      returned.get(digest) else continue
    } else {
      picture.path
    }

    sent = catalog.chat.entries[positions[0]].message.time
    is_right = picture.dating == Dating { sent, modified: catalog.files[path].stat.modified }
    if not is_right { redatings.push(Redating { path, sent }) }
  }

  redatings
}

// Sends the pictures home, after regrouping the occasions if this is a gather.
fn move_pictures(
  edit catalog: Catalog,
  survey: Survey,
  left_behind: Set<Text>,
  is_gathering: Bool,
  edit taken: Taken,
) -> List<Move> {
  proved require catalog.sorted_pictures_are_home()
  claim catalog.has_same_places(old catalog)
  claim catalog.keeps_together(old catalog)
  claim keeps_each_once(result, catalog.files)
  claim every move in result {
    move.reason is :home
      and move.goes_where_it_belongs(catalog)
      and catalog.picture_at(move.from) is some(picture)
      and picture.standing is not :placed
      and (picture.standing is :waiting
        or picture.home is :greetings
        or (is_gathering
          and ownership.is_open(names.folder_of(move.from), catalog, survey, left_behind)))
  }

  claim every digest, picture in catalog.pictures {
    if picture.standing is :waiting and catalog.has_file(digest) {
      any move in result { move.from == picture.path }
    }
  }

  claim every digest, picture in catalog.pictures {
    catalog.is_home_if_sorted(digest, picture)
      or (is_gathering and any move in result { move.from == picture.path })
  }

  if not is_gathering {
    return send_pictures_home(edit catalog, Set(), is_gathering, edit taken)
  }

  open = ownership.open_folders(catalog, survey, left_behind)
  gathering.regroup(edit catalog, rehearse(catalog, survey, open))
  moves = send_pictures_home(edit catalog, open, is_gathering, edit taken)
  prove every folder in open { ownership.is_open(folder, catalog, survey, left_behind) }
  moves
}

// Returns where a gather sends the occasions in the `open` folders. It tries the run on a copy of
// the catalog until another gather would do nothing, so that each picture moves once on the disk.
fn rehearse(catalog: Catalog, survey: Survey, open: Set<Text>) -> Map<Text, Text> {
  claim every from, _ in result { open.has(from) }

  var trial = copy catalog, taken = copy survey.taken, destinations = Map<Text, Text>()
  loop {
    for move in send_pictures_home(edit trial, open, true, edit taken) {
      trial.record_move(trial.files[move.from], move.from, move.to)
    }

    folders.follow_fully(edit trial, survey)
    rest = gathering.unfinished(trial, survey, open)
    step = if rest.is_empty() { gathering.choose(trial, survey, open) } else { rest }
    if step.all((from, to) => destinations.get(from) == to) { return destinations }
    gathering.regroup(edit trial, step)
    for _, edit to in destinations { to = step.get(to) else continue }
    for from, to in step { destinations[from] = to }
  }
}

fn send_pictures_home(
  edit catalog: Catalog,
  open: Set<Text>,
  is_gathering: Bool,
  edit taken: Taken,
) -> List<Move> {
  claim catalog.has_same_places(old catalog)
  claim catalog.greetings_folder == old catalog.greetings_folder
  claim identical(catalog.made_folders, old catalog.made_folders)
  claim every digest, was in old catalog.pictures { catalog.pictures[digest].home == was.home }

  // Only a new picture, a sorted greeting or one that's sorted into an open folder is sent
  // anywhere, so none that a person has placed.
  claim every move in result {
    any _, picture in old catalog.pictures {
      picture.path == move.from
        and (picture.standing is :waiting
          or (picture.standing is :sorted
            and (picture.home is :greetings or open.has(names.folder_of(picture.path)))))
    }
  }

  claim every move in result {
    move.reason is :home
      and move.goes_where_it_belongs(catalog)
      and catalog.picture_at(move.from) is some(picture)
      and picture.may_move(open)
  }

  claim keeps_each_once(result, catalog.files)
  claim every digest, picture in catalog.pictures {
    if is_due(picture, open) and catalog.has_file(digest) {
      any move in result { move.from == picture.path }
    }
  }

  var moves = List<Move>()
  for digest, edit picture in catalog.pictures {
    invariant keeps_each_once(moves, catalog.files)
    invariant every done, seen in catalog.pictures {
      if not _rest.has(done) and is_due(seen, open) and catalog.has_file(done) {
        any move in moves { move.from == seen.path }
      }
    }

    invariant every move in moves {
      move.reason is :home
        and catalog.files.get(move.from) is some(file)
        and not _rest.has(file.digest)
        and move.goes_where_it_belongs(catalog)
        and catalog.picture_at(move.from) is some(moved)
        and moved.may_move(open)
    }

    if not picture.may_move(open) or catalog.files.get(picture.path)?.digest != digest { continue }
    folder = match picture.home {
      :occasion(folder) => folder
      :greetings => catalog.greetings_folder
      :undecided => panic("a picture that a message sent is a greeting or in a burst")
    }

    if picture.standing is :sorted and names.folder_of(picture.path) == folder { continue }
    to = taken.planned_file(folder, names.file_name(picture.path), picture.bound_for)
    picture.send_to(to, open, is_gathering)
    moves.push(Move { from: picture.path, to, reason: :home })
  }

  moves
}

// Clears away the `spare` files that aren't new pictures. A picture that the family has removed
// isn't put back, but nor is it hidden among the copies, since this may be the only one.
fn set_aside(catalog: Catalog, spare: Set<Text>, edit taken: Taken) -> List<Move> {
  claim every move in result {
    spare.has(move.from) and catalog.picture_at(move.from) is none
  }

  claim keeps_each_once(result, catalog.files)
  claim every move in result {
    catalog.files.get(move.from) is some(file)
      and catalog.pictures.has(file.digest)
      and is_kept(file.digest, catalog, result)
      and (move.reason is :extra_copy or not catalog.has_file(file.digest))
  }

  claim every move in result {
    move.reason is not :home and move.goes_where_it_belongs(catalog)
  }

  claim every path in spare {
    if catalog.files.get(path) is some(file)
        and catalog.pictures.get(file.digest) is some(picture) {
      picture.path == path or any move in result { move.from == path }
    }
  }

  var moves = List<Move>(), returned = Set<Digest>()
  for path in spare {
    invariant keeps_each_once(moves, catalog.files)
    invariant every move in moves {
      not _rest.has(move.from)
        and catalog.files.get(move.from) is some(file)
        and catalog.pictures.has(file.digest)
        and (catalog.has_file(file.digest) or returned.has(file.digest))
        and (move.reason is :extra_copy or not catalog.has_file(file.digest))
    }

    invariant every digest in returned { is_kept(digest, catalog, moves) }

    digest = catalog.files[path].digest
    picture = catalog.pictures.get(digest) else continue
    if picture.path == path { continue }
    is_only_copy = catalog.file_of(digest) is none and not returned.has(digest)
    if is_only_copy { returned.add(digest) }
    folder = if is_only_copy { names.removed_folder } else { names.copies_folder }
    reason: Reason = if is_only_copy { :came_back } else { :extra_copy }
    moves.push(Move { from: path, to: taken.new_file(folder, names.file_name(path)), reason })
  }

  moves
}
