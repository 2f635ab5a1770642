// Compares the album with the last run's, to recognize the pictures that the family keeps away from
// their occasions: their favorites, and the copies that stand in for pictures that they've deleted.
import ./catalog { Catalog }
import ./chat { Digest }
import ./names
import ./renames
import ./survey { File, Survey }

// Where the pictures were after the last run.
pub type Layout {
  greetings_folder: Text,
  folders: Map<Digest, Text> = Map(),
  files: Map<Digest, File> = Map(),      // those that the pictures had in these folders
  spares: Set<File> = Set(),             // the pictures' other files
  favorites: Map<Digest, Text> = Map(),  // with their last folders, even if they were out of sight
}

pub fn Layout.of(catalog: Catalog) -> Layout {
  var layout = Layout { greetings_folder: catalog.greetings_folder }
  for path, file in catalog.files {
    picture = catalog.pictures.get(file.digest) else continue
    if picture.path != path {
      layout.spares.add(file)
    } else if catalog.folder_of(file.digest) is some(folder) {
      layout.folders[file.digest] = folder
      layout.files[file.digest] = file
    }
  }

  for digest, picture in catalog.pictures {
    last_folder = names.folder_of(picture.path)
    if picture.standing is :placed
        and last_folder is not "" | names.removed_folder
        and last_folder != catalog.greetings_folder
        and picture.home.folder() != last_folder
        and not catalog.joining.has(digest) {
      layout.favorites[digest] = last_folder
    }
  }

  layout
}

// What has become of a layout.
pub data Changes {
  unmoved_favorites: Set<Digest>,  // They're in the same folders, which may have been renamed.
  stand_ins: Set<Digest>,          // Only a person's copy of each is left.
  renamed: Set<Text>,              // the old names of the folders that have been renamed
  earlier_greetings: Set<Digest>,  // the pictures that were in the greetings' folder
}

// Whether the picture stays with its own occasion, whoever's folder it's in. Nobody has just moved
// it there, so that says nothing about where it belongs.
pub fn Changes.is_settled(self, digest: Digest) -> Bool {
  @unmoved_favorites.has(digest) or @stand_ins.has(digest)
}

pub fn Layout.changes(self, catalog: Catalog, survey: Survey) -> Changes {
  old_names = renames.old_names(catalog, @folders)
  unmoved_favorites = @unmoved_favorites(catalog, old_names)
  greetings = @folders.keys().filter(digest => @folders[digest] == @greetings_folder)
  Changes {
    unmoved_favorites,
    stand_ins: catalog.stand_ins.intersection(unmoved_favorites).union(@new_stand_ins(catalog)),
    renamed: Set.of(old_names.values().filter(folder => not survey.contents.has(folder))),
    earlier_greetings: Set.of(greetings),
  }
}

fn Layout.unmoved_favorites(self, catalog: Catalog, old_names: Map<Text, Text>) -> Set<Digest> {
  Set.of(@favorites.filter_map((digest, was) => {
    folder = names.folder_of(catalog.pictures[digest].path)
    if folder == was or old_names.get(folder) == was { digest } else { none }
  }))
}

// Returns the pictures that are now in other folders only as copies, since their own files are
// gone. A file that's moved by way of another disk is a new file too. So this takes a copy that the
// last run saw, or else another picture that has left the same folder in its own file.
fn Layout.new_stand_ins(self, catalog: Catalog) -> Set<Digest> {
  var moved_from = Set<Text>(), new_files = List<File>()
  for digest, was in @folders {
    if (catalog.folder_of(digest) else continue) == was { continue }
    file = catalog.files[catalog.pictures[digest].path]
    if file.is_same_as(@files[digest]) { moved_from.add(was) } else { new_files.push(file) }
  }

  copies = new_files.filter(file => @spares.has(file) or moved_from.has(@folders[file.digest]))
  Set.of(copies.map(file => file.digest))
}
