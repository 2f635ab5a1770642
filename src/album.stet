// The album's folder on the disk. This is the only module that reads or changes files.
part album_copies

import cores
import file_details
import io
import sha256
import system { FileTime, FsError }
import time
import unix { FileControl }
import zone { LocalTime, Zone }
import ./catalog { Catalog }
import ./chat { Digest }
import ./clearing { Clearing, Extra }
import ./moving { Move }
import ./names
import ./survey { File, Survey, TextFile }

const catalog_path = ".occasions/catalog"

pub data DamagedCatalog {}

DamagedCatalog is Shown {
  fn text(self) -> LogLine {
    ".occasions/catalog is damaged. Restore it, or remove it to keep all that's in folders as it is"
  }
}

// `problems` has what went wrong with single files, which doesn't stop the rest of the work.
pub type Album {
  folder: io.Folder,
  _lock: io.Lock,
  local_zone: Zone,
  unopenable: Set<Text> = Set(),  // what the survey couldn't read, and the links and pipes it saw
  pub readonly problems: List<io.Error> = [],
}

// Waits until no other run is using the album.
pub fn Album.open(path: Path) -> Album {
  folder = io.Folder.open_to_edit(path)
  lock = folder.lock()
  Album { folder, _lock: lock, local_zone: zone.local(system.time_zone()) }
}

pub fn Album.load(self) -> Catalog {
  saved = @folder.read(catalog_path) catch io.Error { reason: :missing, .. } { return Catalog {} }
  Catalog.decode(saved) else fail DamagedCatalog {}
}

// Each file that differs from the `previous` catalog's is synced first, with its folders. If a
// power cut undid a move that the catalog records, it would look like a person's move back.
pub fn Album.save(self, catalog: Catalog, previous: Catalog) {
  changed = catalog.files.keys().filter(path => previous.files.get(path) != catalog.files[path])
  left = previous.files.keys().filter(path => not catalog.files.has(path))
  @folder.make_folders(names.own_folder)
  @sync(changed + [names.copies_folder] + left)
  @folder.save(catalog_path, catalog.encode())
}

// Syncs these paths and the folders above them, apart from what we can't open.
fn Album.sync(self, paths: [Text]) {
  @folder.sync_all(names.with_folders(paths).filter(path => not names.is_within(path, @unopenable)))
}

// Returns the file's new state, or none after a problem.
pub fn Album.set_time(edit self, path: Str, file: File, wall_time: Moment) -> io.Stat? {
  claim before file_details.set_metadata(_, dated, _, modified, _, _, _) {
    dated == path and modified == FileTime.of(moment_in(old @local_zone, wall_time))
  }

  claim if result is not none { file_details.set_metadata returned _ }

  {
    fail_if_changed(@folder, path, file)
    file_details.set_metadata(
      @folder,
      path,
      modified: FileTime.of(moment_in(@local_zone, wall_time)),
    )
    stat = @folder.stat(path) else fail @folder.error(path, :missing)
    if not stat.is_same_file(file.stat) { fail @folder.error(path, :changed) }
    stat
  } catch failure {
    @problems.push(failure)
    none
  }
}

// Returns when this zone's clocks first showed `wall_time`, or would have but for summer time.
fn moment_in(local_zone: Zone, wall_time: Moment) -> Moment {
  shown = LocalTime { date: time.date(wall_time), time: time.time_of_day(wall_time) }
  match local_zone.to_moment(shown) {
    :unique(moment) | :ambiguous(moment, _) | :skipped(_, moment) => moment
  }
}

// Returns the moves that were made. None of them replaces a file.
pub fn Album.move_all(edit self, moves: [Move], files: Map<Text, File>) -> List<Move> {
  var ready = Set<Text>()
  for folder in Set.of(moves.map(move => Text(names.folder_of(move.to)))) {
    @folder.make_folders(folder, durable: false) catch failure {
      @problems.push(failure)
      continue
    }

    ready.add(folder)
  }

  @sync(ready.keys())
  var made = List<Move>()
  for move in moves {
    if not ready.has(names.folder_of(move.to)) { continue }
    move_file(@folder, move, files[move.from]) catch failure {
      @problems.push(failure)
      continue
    }

    made.push(move)
  }

  made
}

fn move_file(folder: io.Folder, move: Move, file: File) {
  fail_if_changed(folder, move.from, file)
  folder.rename_new(move.from, move.to, durable: false)
}

// A gather empties folders, and a greeting may have been the only picture in its own.
// Returns the folders that there was a problem with.
pub fn Album.remove_emptied_folders(edit self, folders: Set<Text>) -> Set<Text> {
  var failed = Set<Text>()
  for folder in folders {
    _ = @folder.remove_folder_if_empty(folder) catch failure {
      @problems.push(failure)
      failed.add(folder)
    }
  }

  failed
}

// Makes these moves survive a power cut.
pub fn Album.sync_moves(self, moves: [Move]) {
  paths = moves.map(move => move.to) + moves.map(move => move.from)
  @sync(paths.map(path => Text(names.folder_of(path))))
}

// People don't take our lock, so they may have replaced a file since the survey.
fn fail_if_changed(folder: io.Folder, path: Str, file: File) {
  if folder.stat(path) != file.stat { fail folder.error(path, :changed) }
}

// Finds every picture outside hidden folders, and the text files at the top. It follows no links.
// A picture at the top is always read, since an export may overwrite it and keep its size and time.
pub fn Album.survey(edit self, known: Map<Text, File>) -> Survey {
  var unreadable = List<(Text, io.Error)>()
  entries = @folder.walk(
    enter: path => is_surveyed(path),
    on_failure: (path, failure) => unreadable.push((path, failure)),
  )

  var survey = Survey {}, unread = List<io.Entry>()
  for entry in entries {
    survey.taken.add(entry.name)
    if entry.stat.kind is :folder { _ = survey.contents.get_or_insert(entry.name, []) }
    if not names.is_at_top(entry.name) {
      survey.contents.get_or_insert(names.folder_of(entry.name), []).push(entry.name)
    }

    if entry.stat.kind is not :file | :folder { @unopenable.add(entry.name) }
    if entry.stat.kind is not :file or entry.stat.size == 0 or names.is_hidden(entry.name) {
      continue
    }

    if names.is_picture(entry.name) {
      if known.get(entry.name) is some(file)
          and file.stat == entry.stat
          and not names.is_at_top(entry.name) {
        survey.files[entry.name] = file
      } else {
        unread.push(entry)
      }
    } else if names.is_text(entry.name) and names.is_at_top(entry.name) {
      survey.texts.push(read_text_file(@folder, entry.name)) catch failure {
        unreadable.push((entry.name, failure))
      }
    }
  }

  for at, reading in cores.map(unread, entry => read_picture(@folder, entry.name)) {
    match reading {
      :read(digest) => survey.files[unread[at].name] = File { digest, stat: unread[at].stat }
      :failed(failure) => unreadable.push((unread[at].name, failure))
    }
  }

  for (path, failure) in unreadable {
    @skip(path, failure)
    survey.skipped.add(path)
  }

  survey
}

// The copies are listed only so that their names aren't used twice.
fn is_surveyed(folder: Str) -> Bool {
  folder == names.own_folder
    or folder == names.copies_folder
    or not (names.is_hidden(folder) or folder == "lost+found")
}

// Goes on without a file that's private, gone or still being written. Any other failure stops the
// run, because a failing disk could make pictures look as if the family had removed them.
fn Album.skip(edit self, path: Str, failure: io.Error) {
  if failure.reason is not :denied | :missing | :busy { fail failure }
  @unopenable.add(path)
  @problems.push(failure)
}

type Reading = read(Digest) | failed(io.Error)

fn read_picture(folder: io.Folder, path: Str) -> Reading {
  var hash = sha256.Sha256.new()
  open_finished(folder, path).read_with(chunk => hash.add(chunk)) catch e { return :failed(e) }
  :read(hash.digest())
}

fn read_text_file(folder: io.Folder, name: Str) -> TextFile {
  contents = open_finished(folder, name).read_all()
  TextFile { name, digest: sha256.sha256(contents), text: contents.utf8_lossy() }
}

// Half of a file that's still being unpacked would pass for a different picture.
fn open_finished(folder: io.Folder, path: Str) -> io.File {
  if folder.is_open_for_writing(path) == true { fail folder.error(path, :busy) }
  folder.open(path)
}
