// Tells the folders that are the program's to regroup from those that are the family's.
import ./catalog { Catalog }
import ./names
import ./survey { Survey }
import ./titles

// Forgets the folders that no occasion has any more, since the family may make one of that name. A
// gather that was cut short still has the folders that it was to empty.
pub fn update_made_folders(edit catalog: Catalog) {
  claim identical(catalog, Catalog {
    ..old catalog,
    made_folders: catalog.made_folders,
    trip_folders: catalog.trip_folders,
    lists_made_folders: true,
  })

  var in_use = Set.of(catalog.pictures.filter_map((_, picture) => picture.home.folder()))
  for _, picture in catalog.pictures {
    if picture.bound_for is not none { in_use.add(names.folder_of(picture.path)) }
  }

  made = if catalog.lists_made_folders { catalog.made_folders } else { guess_made_folders(catalog) }
  catalog.made_folders = made.intersection(in_use)
  catalog.trip_folders = catalog.trip_folders.intersection(in_use)
  catalog.lists_made_folders = true
}

// An earlier version kept no list. In a folder that the family made or renamed, they had placed a
// picture before the program sorted any.
fn guess_made_folders(catalog: Catalog) -> Set<Text> {
  by_folder = catalog.pictures.values().group_by(picture => Text(names.folder_of(picture.path)))
  Set.of(catalog.pictures.filter_map((_, picture) => {
    folder = try picture.home.folder()
    is_theirs = by_folder.get(folder) is some(seen) and seen[0].standing is :placed
    if titles.could_be_title(folder) and not is_theirs { folder } else { none }
  }))
}

// Whether the program made the folder, it could be read, and all that's in it is a picture that the
// program sorted there, or a file that it `left_behind` in a move.
pub spec fn is_open(folder: Str, catalog: Catalog, survey: Survey, left_behind: Set<Text>) -> Bool {
  catalog.made_folders.has(folder)
    and not survey.was_skipped(folder)
    and if survey.contents.get(folder) is some(paths) {
      every path in paths {
        left_behind.has(path)
          or (catalog.picture_at(path) is some(picture) and picture.standing is :sorted)
      }
    }
}

// Returns the folders that a gather may take pictures out of: those that the program made, that
// could be read, and that hold nothing but what it sorted there or `left_behind` in a move.
pub fn open_folders(catalog: Catalog, survey: Survey, left_behind: Set<Text>) -> Set<Text> {
  claim every folder in result { is_open(folder, catalog, survey, left_behind) }

  catalog.made_folders.filter(folder => {
    not survey.was_skipped(folder) and (survey.contents.get(folder) else []).all(path => {
      left_behind.has(path) or catalog.is_sorted_at(path)
    })
  })
}
