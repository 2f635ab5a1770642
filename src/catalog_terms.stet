// The terms that claims use about a catalog. None of this is compiled.
part of catalog

// Whether this file, going by its time or its inode now or in the last run, is one that we had in
// the album.
pub spec fn Catalog.knows(self, file: File) -> Bool {
  opaque

  @pictures.get(file.digest) is some(picture)
    and ((picture.dating is some(dating) and dating.modified == file.stat.modified)
      or @own_files.has(file)
      or (@files.get(picture.path) is some(was)
        and was.digest == file.digest
        and was.stat.is_same_file(file.stat)))
}

// Whether this file is new since the last run, while its picture's own file is unchanged elsewhere.
pub spec fn Catalog.is_second_file(self, survey: Survey, path: Text, file: File) -> Bool {
  not file.is_same_as(@files.get(path))
    and @pictures.get(file.digest) is some(picture)
    and picture.path != path
    and @files.get(picture.path) is some(own)
    and own.digest == file.digest
    and survey.files.get(picture.path) == own
}

// Whether this file is new, and its picture has another, either where it was or with the inode that
// it had. If this one is just as the picture's own file was, the other has to be a hard link to it.
pub spec fn Catalog.is_fresh_copy(self, survey: Survey, path: Text, file: File) -> Bool {
  opaque

  picture = @pictures.get(file.digest) else return false
  was = if @has_file(file.digest) {
    @files.get(picture.path)
  } else {
    @out_of_sight.get(file.digest)
  }

  (not file.is_same_as(@files.get(path)) or @out_of_sight.has(file.digest))
    and any place, other in survey.files {
      place != path
        and other.digest == file.digest
        and (place == picture.path or picture.moving_to == place or other.is_same_as(was))
        and (was != file or other == file)
    }
}

// Whether this file is at the top, and isn't a picture that a person took there from the album.
pub spec fn Catalog.may_be_unpacked(self, survey: Survey, path: Text, file: File) -> Bool {
  names.is_at_top(path) and (not @knows(file) or @is_fresh_copy(survey, path, file))
}

// Whether a file that's found at this path is the program's to move. It is if it's where the
// program left it, or else if it may have come from an export.
pub spec fn Catalog.may_move(self, survey: Survey, path: Text, file: File) -> Bool {
  (@pictures.get(file.digest) is some(picture) and picture.is_ours_at(path))
    or @may_be_unpacked(survey, path, file)
}

// Whether the program was moving a picture from this path, and the same file has arrived.
pub spec fn Catalog.was_leaving(self, survey: Survey, path: Text) -> Bool {
  survey.files.get(path) is some(file)
    and @pictures.get(file.digest) is some(picture)
    and picture.standing is not :placed
    and picture.path == path
    and picture.moving_to is some(to)
    and survey.files.get(to) == file
}

// The picture whose own file is at this path, so none for an extra copy.
pub spec fn Catalog.picture_at(self, path: Str) -> Picture? {
  file = @files.get(path) else return none
  picture = @pictures.get(file.digest) else return none
  if picture.path == path { picture } else { none }
}

// Whether the picture is at the path that's recorded for it.
pub spec fn Catalog.has_file(self, digest: Digest) -> Bool {
  @pictures.get(digest) is some(picture) and @files.get(picture.path)?.digest == digest
}

pub spec fn Catalog.home_of(self, digest: Digest) -> Home {
  if @pictures.get(digest) is some(picture) { picture.home } else { :undecided }
}

// Whether a person has put a picture at this path.
pub spec fn Catalog.is_placed(self, path: Str) -> Bool {
  @picture_at(path) is some(picture) and picture.standing is :placed
}

// The same, even if another file is there now.
pub spec fn Catalog.was_placed_at(self, path: Str) -> Bool {
  opaque

  @held_paths.has(path)
    or any _, picture in @pictures { picture.standing is :placed and picture.path == path }
}

// Whether every picture that was a person's in the `earlier` catalog still is.
pub spec fn Catalog.keeps_placed(self, earlier: Catalog) -> Bool {
  every digest, was in earlier.pictures {
    if was.standing is :placed {
      @pictures.get(digest) is some(now) and now.standing is :placed
    }
  }
}

// Whether this has each of the `earlier` catalog's pictures, as a person's unless it's where we
// left it. A picture that's new here hasn't been sorted, or given a home.
pub spec fn Catalog.keeps_track(self, earlier: Catalog) -> Bool {
  every digest: Digest {
    match earlier.pictures.get(digest) {
      some(was) =>
        @pictures.get(digest) is some(now) and (now.standing is :placed or was.is_ours_at(now.path))
      none => if @pictures.get(digest) is some(now) {
        now.standing is not :sorted and now.home is :undecided
      }
    }
  }
}

// Whether this has the same messages, files and pictures as `earlier`, all in the same places.
pub spec fn Catalog.has_same_places(self, earlier: Catalog) -> Bool {
  identical(@chat, earlier.chat)
    and identical(@files, earlier.files)
    and identical(@held_paths, earlier.held_paths)
    and every digest: Digest {
      match earlier.pictures.get(digest) {
        some(was) => @pictures.get(digest) is some(now)
          and now.path == was.path
          and now.standing == was.standing
        none => not @pictures.has(digest)
      }
    }
}

// Whether each picture that's waiting, and had no home in the `earlier` catalog, still has none.
pub spec fn Catalog.keeps_undecided(self, earlier: Catalog) -> Bool {
  every digest, picture in @pictures {
    if picture.standing is :waiting and earlier.home_of(digest) is :undecided {
      picture.home is :undecided
    }
  }
}

// Whether the pictures that shared a home in the `earlier` catalog still do, and its greetings are
// still greetings.
pub spec fn Catalog.keeps_together(self, earlier: Catalog) -> Bool {
  every one: Digest {
    (if earlier.home_of(one) is :greetings { @home_of(one) is :greetings })
      and every other: Digest {
        if earlier.home_of(one) == earlier.home_of(other) { @home_of(one) == @home_of(other) }
      }
  }
}

// Whether this picture's home is the folder that it's in, if we sorted it and it's no greeting.
pub spec fn Catalog.is_home_if_sorted(self, digest: Digest, picture: Picture) -> Bool {
  folder = names.folder_of(picture.path)
  if picture.standing is :sorted
      and @has_file(digest)
      and folder != ""
      and folder != names.removed_folder {
    picture.home is :greetings or (picture.home is :occasion(home) and home == folder)
  }
}

pub spec fn Catalog.sorted_pictures_are_home(self) -> Bool {
  every digest, picture in @pictures { @is_home_if_sorted(digest, picture) }
}
