// Chooses the moves that take pictures to their homes, and spare files out of the way.
part moving_terms

import ./catalog { Catalog }
import ./chat { Digest }
import ./names { Taken }
import ./picture { Picture }
import ./survey { File }

pub type Reason =
  | home        // The picture goes to its occasion, or to the greetings.
  | extra_copy  // An export brought a picture that's in the album.
  | came_back   // An export brought a picture that the family had removed.

pub data Move { from: Text, to: Text, reason: Reason }

// Returns the subfolders that these moves take a file out of.
pub fn folders_left(moves: [Move]) -> Set<Text> {
  Set.of(moves.map(move => Text(names.folder_of(move.from))).filter(folder => folder != ""))
}

// Notes in the catalog where each picture is about to go. `open` has the folders that a gather may
// take pictures out of.
pub fn send_pictures_home(
  edit catalog: Catalog,
  open: Set<Text>,
  is_gathering: Bool,
  edit taken: Taken,
) -> List<Move> {
  claim catalog.has_same_places(old catalog)
  claim catalog.greetings_folder == old catalog.greetings_folder
  claim identical(catalog.made_folders, old catalog.made_folders)
  claim every digest, was in old catalog.pictures { catalog.pictures[digest].home == was.home }

  // Only a new picture, a sorted greeting or one that's sorted into an open folder is sent
  // anywhere, so none that a person has placed.
  claim every move in result {
    any _, picture in old catalog.pictures {
      picture.path == move.from
        and (picture.standing is :waiting
          or (picture.standing is :sorted
            and (picture.home is :greetings or open.has(names.folder_of(picture.path)))))
    }
  }

  claim every move in result {
    move.reason is :home
      and move.goes_where_it_belongs(catalog)
      and catalog.picture_at(move.from) is some(picture)
      and picture.may_move(open)
  }

  claim keeps_each_once(result, catalog.files)
  claim every digest, picture in catalog.pictures {
    if is_due(picture, open) and catalog.has_file(digest) {
      any move in result { move.from == picture.path }
    }
  }

  var moves = List<Move>()
  for digest, edit picture in catalog.pictures {
    invariant keeps_each_once(moves, catalog.files)
    invariant every done, seen in catalog.pictures {
      if not _rest.has(done) and is_due(seen, open) and catalog.has_file(done) {
        any move in moves { move.from == seen.path }
      }
    }

    invariant every move in moves {
      move.reason is :home
        and catalog.files.get(move.from) is some(file)
        and not _rest.has(file.digest)
        and move.goes_where_it_belongs(catalog)
        and catalog.picture_at(move.from) is some(moved)
        and moved.may_move(open)
    }

    if not picture.may_move(open) or catalog.files.get(picture.path)?.digest != digest { continue }
    folder = match picture.home {
      :occasion(folder) => folder
      :greetings => catalog.greetings_folder
      :undecided => panic("a picture that a message sent is a greeting or in a burst")
    }

    if picture.standing is :sorted and names.folder_of(picture.path) == folder { continue }
    to = taken.planned_file(folder, names.file_name(picture.path), picture.bound_for)
    picture.send_to(to, open, is_gathering)
    moves.push(Move { from: picture.path, to, reason: :home })
  }

  moves
}

// Clears away the `spare` files that aren't new pictures. A picture that the family has removed
// isn't put back, but nor is it hidden among the copies, since this may be the only one.
pub fn set_aside(catalog: Catalog, spare: Set<Text>, edit taken: Taken) -> List<Move> {
  claim every move in result {
    spare.has(move.from) and catalog.picture_at(move.from) is none
  }

  claim keeps_each_once(result, catalog.files)
  claim every move in result {
    catalog.files.get(move.from) is some(file)
      and catalog.pictures.has(file.digest)
      and ends_up_in_album(file.digest, catalog, result)
      and (move.reason is :extra_copy or not catalog.has_file(file.digest))
  }

  claim every move in result {
    move.reason is not :home and move.goes_where_it_belongs(catalog)
  }

  claim every path in spare {
    if catalog.files.get(path) is some(file)
        and catalog.pictures.get(file.digest) is some(picture) {
      picture.path == path or any move in result { move.from == path }
    }
  }

  var moves = List<Move>(), returned = Set<Digest>()
  for path in spare {
    invariant keeps_each_once(moves, catalog.files)
    invariant every move in moves {
      not _rest.has(move.from)
        and catalog.files.get(move.from) is some(file)
        and catalog.pictures.has(file.digest)
        and (catalog.has_file(file.digest) or returned.has(file.digest))
        and (move.reason is :extra_copy or not catalog.has_file(file.digest))
    }

    invariant every digest in returned { ends_up_in_album(digest, catalog, moves) }

    digest = catalog.files[path].digest
    picture = catalog.pictures.get(digest) else continue
    if picture.path == path { continue }
    is_only_copy = catalog.file_of(digest) is none and not returned.has(digest)
    if is_only_copy { returned.add(digest) }
    folder = if is_only_copy { names.removed_folder } else { names.copies_folder }
    reason: Reason = if is_only_copy { :came_back } else { :extra_copy }
    moves.push(Move { from: path, to: taken.new_file(folder, names.file_name(path)), reason })
  }

  moves
}
