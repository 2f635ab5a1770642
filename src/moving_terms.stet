// The terms that claims use about moves. None of this is compiled.
part of moving

// Whether the move goes to the folder that its reason calls for.
pub spec fn Move.goes_where_it_belongs(self, catalog: Catalog) -> Bool {
  match @reason {
    :home => catalog.picture_at(@from) is some(picture)
      and picture.moving_to == @to
      and match picture.home {
        :occasion(folder) => names.folder_of(@to) == folder
        :greetings => names.folder_of(@to) == catalog.greetings_folder
        :undecided => false
      }
    :extra_copy => names.folder_of(@to) == names.copies_folder
    :came_back => names.folder_of(@to) == names.removed_folder
  }
}

// Whether the picture is new, or is in an open folder that's no longer its occasion's.
spec fn is_due(picture: Picture, open: Set<Text>) -> Bool {
  folder = names.folder_of(picture.path)
  picture.standing is :waiting
    or (picture.standing is :sorted
      and open.has(folder)
      and picture.home is :occasion(home)
      and home != folder)
}

// Whether no file is moved twice, and no two files of one picture stay in sight.
pub spec fn keeps_each_once(moves: [Move], files: Map<Text, File>) -> Bool {
  every j, second in moves {
    every i in 0..j {
      moves[i].from != second.from
        and (moves[i].reason is :extra_copy
          or second.reason is :extra_copy
          or files.get(moves[i].from)?.digest != files.get(second.from)?.digest)
    }
  }
}

// Whether the picture that has this digest is in the album, or is brought back by one of the moves.
pub spec fn ends_up_in_album(digest: Digest, catalog: Catalog, moves: [Move]) -> Bool {
  catalog.has_file(digest) or any move in moves {
    move.reason is :came_back and catalog.files.get(move.from)?.digest == digest
  }
}
