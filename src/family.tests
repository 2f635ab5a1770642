// Helpers that play the family, on a simulated machine whose album is the folder `a`.
import file_details
import io
import system { FileTime }
import server/scenarios { CommandResult, main_host, run_command, write_file }
import ./export
import ./main as tool
import ./names
import ./samples { contents_of, dated_a, dated_b, export_of }

pub fn with_tool(scene: fn()) { scenarios.run(() => tool.main(), autostart: false, scene) }

// Unpacks an export into the album: its text, and each picture that it names. `with_times` gives
// each file its message's time, as some archives do.
pub fn unpack(lines: [Text], with_times: Bool = false) {
  text = export_of(lines)
  write_file("a/chat.txt", text)
  for message in export.parse(text) catch _ { panic("ambiguous dates") } {
    name = message.attachment else continue
    write_file("a/{name}", contents_of(name))
    if with_times {
      sent = FileTime.of(message.time)
      main_host().run_function(() => file_details.set_times(in_album(name), sent, sent))
    }
  }
}

// Unpacks these lines with dated names in place of a.jpg and b.jpg.
pub fn unpack_dated(lines: [Text]) {
  unpack(lines.map(line => line.replace("a.jpg", dated_a).replace("b.jpg", dated_b)))
}

pub fn sort_album() {
  result = run_command("a")
  expect result.exit_code == 0 and result.stderr == ""
}

// Returns what the run printed. A dry run has to print the same, and a second run to move nothing.
pub fn gather() -> Text {
  before = snapshot()
  preview = run_command("a --gather --dry-run")
  expect snapshot() == before
  result = run_command("a --gather")
  expect result == preview and result.exit_code == 0 and result.stderr == ""
  for command in ["a --gather", "a", "a --gather"] {
    expect not run_command(command).stdout.contains(" -> ")
  }

  result.stdout
}

// Returns what a clearing did. A dry run has to change nothing, and to say the same.
pub fn clear(options: Str = "") -> CommandResult {
  before = snapshot()
  preview = run_command("a --clear-copies --dry-run{options}")
  expect snapshot() == before
  result = run_command("a --clear-copies{options}")
  expect preview == CommandResult { ..result, stdout: result.stdout.replace("cleared", "to clear") }
  result
}

// The album's subfolders, without the hidden ones.
pub fn folders() -> List<Text> {
  entries = main_host().run_function(() => io.walk("a", path => not path.starts_with(".")))
  entries
    .filter(entry => entry.stat.kind is :folder and not names.is_hidden(entry.name))
    .map(entry => entry.name)
}

// The paths of the album's pictures, without those in hidden folders.
pub fn pictures() -> List<Text> {
  entries = main_host().run_function(() => io.walk("a", path => not path.starts_with(".")))
  entries.map(entry => entry.name).filter(name => name.ends_with(".jpg"))
}

// The names of all that's in the copies' folder.
pub fn copies() -> List<Text> {
  main_host().run_function(() => {
    io.list_names(in_album(names.copies_folder)) catch io.Error { reason: :missing, .. } { [] }
  })
}

// Unlike `read_file`, this also finds a file by a hard link's name.
pub fn contents_at(path: Str) -> Text {
  main_host().run_function(() => io.read_text(in_album(path)))
}

// What each of the album's pictures holds, in the order of `pictures`.
pub fn album_contents() -> List<Text> { pictures().map(contents_at) }

// What each file in the copies' folder holds.
pub fn copied_contents() -> List<Text> {
  copies().map(name => contents_at("{names.copies_folder}/{name}"))
}

// A picture is known by its contents. This returns the first file that has them.
pub fn path_of(picture: Str) -> Text {
  pictures().first_where(path => contents_at(path) == picture) else panic("it's lost")
}

// Fails the test if a picture is in the album twice.
pub fn paths_by_picture() -> Map<Text, Text> {
  paths = Map.of(pictures(), path => (contents_at(path), path))
  expect paths.size == pictures().size
  paths
}

pub fn in_album(path: Str) -> Path {
  album: Path = "a"
  album.inside(path) else panic("not a path")
}

pub fn time_of(path: Str) -> Text {
  stat = main_host().run_function(() => io.stat(in_album(path)))
  "{(stat else panic("no such file")).modified.moment()}"
}

// The bytes and the details of all that's in the album, hidden or not.
pub fn snapshot() -> (Map<Text, List<u8>>, Map<Text, io.Stat>) {
  entries = main_host().run_function(() => io.walk("a", _ => true))
  (main_host().edit_disk(disk => disk.files), Map.of(entries, entry => (entry.name, entry.stat)))
}

// A person moves or renames a file or a folder.
pub fn move(from: Str, to: Str) {
  main_host().run_function(() => {
    if not names.is_at_top(to) { io.make_folders(in_album(names.folder_of(to))) }
    io.rename(in_album(from), in_album(to))
  })
}

// A person copies a file, with its time.
pub fn duplicate(from: Str, to: Str) {
  main_host().run_function(() => {
    if not names.is_at_top(to) { io.make_folders(in_album(names.folder_of(to))) }
    file_details.copy_with_times(in_album(from), in_album(to))
  })
}

// Makes a file or a folder unreadable for the length of `scene`.
pub fn while_private(path: Str, scene: fn()) {
  main_host().run_function(() => file_details.chmod(in_album(path), 0))
  scene()
  main_host().run_function(() => file_details.chmod(in_album(path), 0o755))
}
