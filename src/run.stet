// One run on an album: first its plan, and then the steps that carry it out.
import ./album { Album }
import ./catalog { Catalog }
import ./chat { Digest }
import ./clearing { Clearing }
import ./export { DateOrder }
import ./imports
import ./moving { Move }
import ./ownership
import ./plan { Plan }
import ./survey { Survey }
import ./top_files

pub type Run {
  pub readonly album: Album,
  pub readonly work: Plan,
  survey: Survey,
  saved: Catalog,    // as it was loaded, or as it was saved before the moves
  catalog: Catalog,  // as it's to be saved next
  new_exports: List<Digest>,
  is_gathering: Bool,
}

// Reads the album and makes a plan, but changes nothing on the disk.
pub fn Run.prepare(path: Path, dates: DateOrder?, is_gathering: Bool) -> Run {
  var album = Album.open(path)
  saved = album.load()
  survey = album.survey(saved.files)
  var catalog = copy saved
  ownership.update_made_folders(edit catalog)
  top_files.hold_taken_files(edit catalog, survey)
  imported = imports.add_or_refuse(edit catalog, survey, album.problems, dates)
  work = plan.make(edit catalog, survey, imported.just_shown, is_gathering)
  Run { album, work, survey, saved, catalog, new_exports: imported.exports.keys(), is_gathering }
}

// Returns the moves that were made. The order of these steps is what makes a crash safe.
pub fn Run.carry_out(edit self) -> List<Move> {
  // 1. Save where the pictures are going, or the next run could take our moves for a person's.
  if not @work.moves.is_empty() {
    @forget_spare_files()
    @album.save(@catalog, previous: @saved)
    @saved = @catalog
  }

  // 2. Move the files.
  moves = @move_files()

  // 3. Sync the moves, or a power cut could undo one but keep the time that's set next.
  @sync_moves_and_remove_folders(moves)

  // 4. Only now set the times, since that also changes any copy that's a hard link to the file.
  @set_times(moves)

  // 5. Save what was done. A save first syncs the files whose changes it records.
  @finish_imports(moves)
  if @catalog != @saved { @album.save(@catalog, previous: @saved) }
  moves
}

// If this run doesn't set these files aside, the next has to see them as new.
fn Run.forget_spare_files(edit self) {
  for move in @work.moves {
    if move.reason is not :home { _ = @catalog.files.swap_remove(move.from) }
  }
}

fn Run.move_files(edit self) -> List<Move> {
  claim @catalog.keeps_placed(old @catalog)

  moves = @album.move_all(@work.moves, @survey.files)
  for move in moves {
    invariant @catalog.keeps_placed(old @catalog)

    @catalog.record_move(@survey.files[move.from], move.from, move.to)
  }

  moves
}

// A gather has saved a list of the folders that it empties, so a later one can finish removing
// them. A plain run has no such list, so it doesn't wait for the sync.
fn Run.sync_moves_and_remove_folders(edit self, moves: [Move]) {
  if @is_gathering {
    @album.sync_moves(moves)
    @catalog.vacated = @album.remove_emptied_folders(@catalog.vacated)
  } else {
    _ = @album.remove_emptied_folders(moving.folders_left(moves))
    @album.sync_moves(moves)
  }
}

fn Run.set_times(edit self, moves: [Move]) {
  claim @catalog.keeps_placed(old @catalog)

  redatings = @work.redatings_after(moves)
  for at, job in redatings {
    invariant every done in redatings[..at] { Album.set_time(path: done.path) called }

    stat = @album.set_time(job.path, @catalog.files[job.path], job.sent) else continue
    @catalog.record_time(job.path, job.sent, stat)
  }
}

// An export stays new until its files are set aside, or they could pass for a person's.
fn Run.finish_imports(edit self, moves: [Move]) {
  if count_set_aside(moves) == count_set_aside(@work.moves) {
    @catalog.exports.extend(@new_exports)
  }
}

fn count_set_aside(moves: [Move]) -> Int { moves.count(move => move.reason is not :home) }

// Returns what could be cleared if the plan were carried out.
pub fn Run.preview_clearing(edit self) -> Clearing {
  @album.find_copies(@survey.files, unmade: @work.moves)
}

// Returns what was cleared. The plan has to have been carried out.
pub fn Run.clear_copies(edit self) -> Clearing {
  @album.delete_copies(@album.find_copies(@catalog.files))
}
