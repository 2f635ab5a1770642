// The terms that claims use about the files at the top. None of this is compiled.
part of top_files

// Whether the file is at the top under the name that a message gave it, and either hasn't been in
// the album or is new beside its picture. If anything couldn't be read, that leaves out the copies
// of earlier pictures.
pub spec fn is_from_export(catalog: Catalog, survey: Survey, path: Text, file: File) -> Bool {
  opaque

  names.is_at_top(path)
    and (any entry in catalog.chat.entries { entry.message.attachment == path })
    and (not catalog.knows(file) or catalog.is_second_file(survey, path, file))
    and (survey.skipped.is_empty() or not catalog.pictures.has(file.digest))
}

// Whether the file has the time that we gave its picture, or the last run knew it for the album's.
pub spec fn has_album_time(catalog: Catalog, file: File) -> Bool {
  catalog.pictures.get(file.digest) is some(picture)
    and ((picture.dating is some(dating) and dating.modified == file.stat.modified)
      or catalog.own_files.has(file))
}

// Whether each of these pictures has its own file somewhere in the album.
spec fn lists_intact(intact: Set<Digest>, catalog: Catalog, survey: Survey) -> Bool {
  every digest in intact {
    any _, file in survey.files {
      file.digest == digest and file.is_same_as(catalog.last_file_of(digest))
    }
  }
}
