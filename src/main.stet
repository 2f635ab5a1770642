// occasions FOLDER
//
// Moves a family chat's saved pictures into folders by occasion.
import cli
import file_details
import io
import printf
import unix { FileControl }
import ./album { Album, OnlyCopy }
import ./catalog { Catalog }
import ./clearing { Clearing }
import ./export { DateOrder }
import ./imports { Refusal }
import ./moving { Move }
import ./names
import ./plan { Plan }
import ./run { Run }

// No picture is deleted or overwritten: none of these calls can do that but `save` and `remove`.
// All that's saved is the catalog, and all that's removed is an extra copy.
claim never uses files except [
  files.read,
  io.Folder.open_to_edit,
  io.Folder.lock,
  io.Folder.make_folders,
  io.Folder.rename_new,
  io.Folder.remove,
  io.Folder.remove_folder_if_empty,
  io.Folder.sync_all,
  io.Folder.save,
  file_details.set_metadata,
  FileControl.check_write_access_in,
]

claim before io.Folder.save(_, path, _, _, _) { path == ".occasions/catalog" }

// A file is only deleted if it's in the copies' folder, and a picture in the album was read to have
// the same bytes. That picture has just been seen to be unchanged.
claim before io.Folder.remove(_, path, _) {
  last clearing.choose returned chosen
    and last album.has_original(_, extra) returned true
    and chosen.extras.has(extra)
    and extra.path == path
    and extra.is_spare()
}

claim never uses io.Folder.remove except [album.delete_copy]
claim never uses album.delete_copy except [Album.delete_copies]

// Clearing comes after all the other work, so it can't affect that.
claim before Album.move_all { Album.find_copies never called }
claim before Album.set_time { Album.find_copies never called }
claim before Album.save { Album.find_copies never called }

// The only file that's ever moved is one that the survey found where we had left it, or at the top
// with neither the time nor the inode that its picture had in the album, or else a new file at the
// top whose picture is still in its place, or has only been moved.
claim before io.Folder.rename_new(_, from, _, _) {
  last Album.load returned saved
    and last Album.survey returned survey
    and survey.files.get(from) is some(file)
    and saved.may_move(survey, from, file)
}

// Each move is one that was planned, so `plan.make`'s claims are about what's really done.
claim before io.Folder.rename_new(_, from, to, _) {
  last plan.make returned work and any move in work.moves { move.from == from and move.to == to }
}

// Each time that's set is one that was planned for that file, wherever the run has moved it.
claim before Album.set_time(_, path, _, sent) {
  last Plan.redatings_after returned jobs
    and any job in jobs { job.path == path and job.sent == sent }
}

claim before Plan.redatings_after(planned, made) {
  last plan.make returned work
    and identical(planned, work)
    and (work.moves.is_empty() and made.is_empty()
      or last Album.move_all returned moves and moves == made)
}

claim never uses file_details.set_metadata except [Album.set_time]

// A picture that's marked as a person's is still marked in each catalog that's saved.
claim before Album.save(_, catalog, _) {
  last Album.load returned saved and catalog.keeps_placed(saved)
}

// Moves a chat's saved pictures into folders by occasion. FOLDER holds the pictures, and the text
// export of the messages.
data Options {
  folder: cli.File,
  gather: Bool,        // also regroup the occasions into trips, and a folder for each month
  clear_copies: Bool,  // then delete the extra copies in .occasions/copies
  dry_run: Bool,       // print the moves, and change nothing
  dates: DateOrder?,   // how to read a date such as 3/4/21, if an export doesn't show that
}

Options is cli.Cli {
  folder as "FOLDER",
  gather as "--gather",
  clear_copies as "--clear-copies",
  dry_run as "-n --dry-run",
  dates as "--dates"
}

data Outcome {
  moves: List<Move>,
  unsent: Int,
  cleared: Clearing?,
  problems: List<io.Error>,
  only_copies: List<OnlyCopy>,
}

fn Outcome.of(run: Run, moves: [Move], cleared: Clearing?) -> Outcome {
  only_copies = run.album.only_copies(cleared)
  Outcome { moves, unsent: run.work.unsent, cleared, problems: run.album.problems, only_copies }
}

fn sort(
  path: Path,
  dates: DateOrder?,
  is_gathering: Bool,
  is_clearing: Bool,
  is_dry_run: Bool,
) -> Outcome {
  // Neither a dry run nor one that's refused changes anything.
  claim if is_dry_run or fails Refusal(_) {
    io.Folder.make_folders never called
      and io.Folder.rename_new never called
      and io.Folder.remove never called
      and io.Folder.remove_folder_if_empty never called
      and io.Folder.save never called
      and file_details.set_metadata never called
  }

  claim if not is_clearing { io.Folder.remove never called }

  // What's reported as cleared is what was deleted.
  claim if succeeds and is_clearing and not is_dry_run {
    Album.delete_copies.calls.size <= 1
      and last Album.delete_copies returned done
      and result.cleared == done
  }

  // Unless the run fails, all the planned times and moves are passed on to be made.
  claim if succeeds and not is_dry_run {
    last plan.make returned work
      and (work.moves.is_empty() or Album.move_all(moves: work.moves) called)
      and last Plan.redatings_after returned jobs
      and every job in jobs { Album.set_time(path: job.path) called }
  }

  claim before plan.make(is_gathering: may_regroup) { may_regroup == is_gathering }

  // The catalog only says that a time is set once it has been.
  claim before Catalog.record_time(_, dated, sent, stat) {
    last Album.set_time(_, asked, _, time) returned set
      and asked == dated
      and time == sent
      and set == stat
  }

  var run = Run.prepare(path, dates, is_gathering)
  if is_dry_run {
    cleared = if is_clearing { run.preview_clearing() } else { none }
    return Outcome.of(run, run.work.moves, cleared)
  }

  moves = run.carry_out()

  // This comes last, since saving the catalog syncs the pictures whose copies are to be deleted.
  cleared = if is_clearing { run.clear_copies() } else { none }
  Outcome.of(run, moves, cleared)
}

fn print(outcome: Outcome, is_dry_run: Bool) {
  for move in outcome.moves {
    Console.print(printf.replace_control_chars("{move.from} -> {move.to}"))
  }

  copies = outcome.moves.count(move => move.reason is :extra_copy)
  if outcome.cleared is some(cleared) {
    state = if is_dry_run { "to clear" } else { "cleared" }
    Console.print("Extra copies {state}: {cleared.extras.size} ({cleared.bytes()} bytes)")
  } else if copies > 0 {
    Console.print("Extra copies in {names.copies_folder}, which you can delete: {copies} more")
  }

  if outcome.unsent > 0 {
    Console.print("Pictures left at the top, since no message sent them: {outcome.unsent}")
  }

  for problem in outcome.problems { io.print_error("occasions: {problem}") }
  for file in outcome.only_copies { io.print_error("occasions: {file}") }
}

// Exits with 1 if some files were skipped or not cleared, and with 2 if the run couldn't go on.
fn main() -> u8 {
  options = cli.read<Options>("occasions") catch e { return cli.report(e) }
  outcome = sort(
    options.folder.path(),
    options.dates,
    is_gathering: options.gather,
    is_clearing: options.clear_copies,
    is_dry_run: options.dry_run,
  ) catch e {
    return io.report(2, "occasions: {e}")
  }

  print(outcome, options.dry_run)
  if outcome.problems.is_empty() and outcome.only_copies.is_empty() { 0 } else { 1 }
}
