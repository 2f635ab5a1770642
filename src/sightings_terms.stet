// The terms that claims use about matches, and a lemma. None of this is compiled.
part of sightings

// Whether an export may have brought these bytes to the top under this name. A file that has the
// time that we gave it is the album's own, unless it's a new export's copy.
spec fn was_brought(
  catalog: Catalog,
  survey: Survey,
  just_shown: Set<Message>,
  name: Text,
  digest: Digest,
) -> Bool {
  any path, file in survey.files {
    names.is_at_top(path)
      and names.without_invisible_marks(names.file_name(path)) == name
      and file.digest == digest
      and (not has_album_time(catalog, file)
        or (names.is_among(path, attachments_of(just_shown))
          and catalog.is_fresh_copy(survey, path, file)))
  }
}

// Whether each match that `chat` has, and the `earlier` catalog didn't, rests on more than an
// undated name.
pub spec fn has_sound_matches(
  chat: Chat,
  earlier: Catalog,
  survey: Survey,
  just_shown: Set<Message>,
) -> Bool {
  opaque

  chat.entries.size == earlier.chat.entries.size and every at, entry in chat.entries {
    if entry.picture != earlier.chat.entries[at].picture {
      entry.message.attachment is some(name)
        and entry.picture is some(digest)
        and (names.holds_date(name) or was_brought(earlier, survey, just_shown, name, digest))
    }
  }
}

// Whether the name holds a date, or a file at the top that isn't `untouched` has it and these
// bytes.
spec fn may_match(survey: Survey, untouched: Set<Text>, name: Text, digest: Digest) -> Bool {
  opaque

  names.holds_date(name) or any path, file in survey.files {
    names.is_at_top(path)
      and names.without_invisible_marks(names.file_name(path)) == name
      and file.digest == digest
      and not untouched.has(path)
  }
}

spec fn has_matches_from(chat: Chat, earlier: Chat, survey: Survey, untouched: Set<Text>) -> Bool {
  chat.entries.size == earlier.entries.size and every at, entry in chat.entries {
    if entry.picture != earlier.entries[at].picture {
      entry.message.attachment is some(name)
        and entry.picture is some(digest)
        and may_match(survey, untouched, name, digest)
    }
  }
}

proof fn only_brought_files_match(
  chat: Chat,
  earlier: Catalog,
  survey: Survey,
  just_shown: Set<Message>,
  top: TopFiles,
) {
  require has_matches_from(chat, earlier.chat, survey, top.untouched)
  require every path in top.just_unpacked {
    names.is_among(path, attachments_of(just_shown))
      and survey.files.get(path) is some(file)
      and earlier.may_be_unpacked(survey, path, file)
  }

  require every path, file in survey.files {
    if names.is_at_top(path) and not top.untouched.has(path) {
      top.just_unpacked.has(path) or not has_album_time(earlier, file)
    }
  }

  claim has_sound_matches(chat, earlier, survey, just_shown)
}
