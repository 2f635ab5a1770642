// Clearing the copies' folder. A failure here only leaves files, so none stops the run.
part of album

// Returns what could be cleared once the `unmade` moves have been made. `files` only says where to
// look for the copies' pictures, which are read again, since an edit can keep a size and a time.
pub fn Album.find_copies(edit self, files: Map<Text, File>, unmade: [Move] = []) -> Clearing {
  var sources = list_copies(@folder) catch failure {
    @problems.push_unique(failure)  // The survey may have met it too.
    return Clearing {}
  }

  arriving = unmade.filter(move => move.reason is :extra_copy)
  for move in arriving { sources[move.to] = move.from }
  (copies, failures) = read_afresh(@folder, sources)
  @problems.extend(failures)

  wanted = Set.of(copies.map((_, file) => file.digest))
  leaving = Set.of(arriving.map(move => move.from))
  likely = files.filter((path, file) => wanted.has(file.digest) and not leaving.has(path))
  (pictures, _) = read_afresh(@folder, Map.of(likely.keys(), path => (path, path)))
  chosen = clearing.choose(copies, pictures)

  // This is asked beforehand, so that a dry run doesn't count what the real one couldn't delete.
  if write_refusal(@folder) is some(reason) {
    @problems.extend(chosen.extras.map(extra => @folder.error(extra.path, reason)))
    return Clearing { only_copies: chosen.only_copies }
  }

  chosen
}

// Returns why the copies' folder can't be changed, if the system says that it can't.
fn write_refusal(folder: io.Folder) -> FsError? {
  copies = folder.subfolder(names.copies_folder) catch _ { return none }
  answer = FileControl.check_write_access_in(copies.handle, "", false)
  if answer is :failed(reason) and reason is :denied | :read_only { reason } else { none }
}

fn list_copies(folder: io.Folder) -> Map<Text, Text> {
  listed = folder.list_names(names.copies_folder) catch io.Error { reason: :missing, .. } { [] }
  Map.of(listed.map(name => "{names.copies_folder}/{name}"), path => (path, path))
}

// `sources` says where each path's file is for now. One that has gone is left out.
fn read_afresh(folder: io.Folder, sources: Map<Text, Text>) -> (Map<Text, File>, List<io.Error>) {
  paths = sources.keys()
  var files = Map<Text, File>(), failures = List<io.Error>()
  for at, reading in cores.map(paths, path => reread(folder, sources[path])) {
    match reading {
      :read(file) => files[paths[at]] = file
      :failed(failure) => if failure.reason is not :missing { failures.push(failure) }
    }
  }

  (files, failures)
}

type Rereading = read(File) | failed(io.Error)

fn reread(folder: io.Folder, path: Str) -> Rereading {
  found = folder.stat(path) catch failure { return :failed(failure) }
  stat = found else return :failed(folder.error(path, :missing))
  if stat.kind is :folder { return :failed(folder.error(path, :is_folder)) }
  if stat.kind is :link { return :failed(folder.error(path, :link)) }
  if stat.kind is not :file { return :failed(folder.error(path, :not_file)) }
  match read_picture(folder, path) {
    :read(digest) => :read(File { digest, stat })
    :failed(failure) => :failed(failure)
  }
}

// Deletes the extra copies, and then their folder if it's empty. Returns what was really done.
pub fn Album.delete_copies(edit self, chosen: Clearing) -> Clearing {
  // A file is counted just if it was removed.
  claim every extra in result.extras {
    chosen.extras.has(extra) and io.Folder.remove(path: extra.path) returned _
  }

  claim every io.Folder.remove(_, path, _) returned _ {
    any extra in result.extras { extra.path == path }
  }

  var done = Clearing { only_copies: chosen.only_copies }
  for extra in chosen.extras {
    if not has_original(@folder, extra) {
      done.only_copies.push(extra.path)
      continue
    }

    is_deleted = delete_copy(@folder, extra) catch failure {
      @problems.push(failure)
      continue
    }

    if is_deleted { done.extras.push(extra) }
  }

  if not done.extras.is_empty() {
    @sync([names.copies_folder]) catch failure { @problems.push(failure) }
  }

  _ = @remove_emptied_folders(Set.of([names.copies_folder]))
  done
}

fn has_original(folder: io.Folder, extra: Extra) -> Bool {
  claim if result {
    last io.Folder.stat(_, path) returned stat
      and path == extra.original_path
      and stat == extra.original.stat
  }

  (folder.stat(extra.original_path) catch _ { return false }) == extra.original.stat
}

// Returns false if a person has taken the file away.
fn delete_copy(folder: io.Folder, extra: Extra) -> Bool {
  claim before io.Folder.remove(_, path, _) {
    last io.Folder.stat(_, checked) returned seen and checked == path and seen == extra.file.stat
  }

  stat = folder.stat(extra.path) else return false
  if stat != extra.file.stat { fail folder.error(extra.path, :changed) }
  folder.remove(extra.path, durable: false)
  true
}

// A file that wasn't cleared. Its path begins with the album's, like those of the `problems`.
pub data OnlyCopy { path: Text }

pub OnlyCopy is Shown {
  fn text(self) -> LogLine {
    "{@path}: it may be the only copy, since no readable picture in the album is the same"
  }
}

pub fn Album.only_copies(self, cleared: Clearing?) -> List<OnlyCopy> {
  (cleared?.only_copies else []).map(path => OnlyCopy { path: @folder.name_of(path) })
}
