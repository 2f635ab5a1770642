// The rules in NOTES.md, over generated histories of overlapping exports and the family's changes.
import server/scenarios { remove_file, run_command, write_file }
import ./family {
  move, paths_by_picture, pictures, sort_album, time_of, unpack, while_private, with_tool,
}
import ./names

// A message of the chat: its day and time, its sender and any quote, and its picture.
const script: List<(Str, Str, Str)> = [
  ("01 10:00", "Ana: ", "a"),
  ("01 10:30", "Ben: ", "b"),
  ("03 07:00", "Gran: ", "g"),
  ("05 18:00", "Ben: ", "c"),
  ("05 19:00", "Cy: ", "d"),
  ("06 07:00", "Gran: ", "g"),
  ("08 12:00", "Cy: ", "b"),
  ("09 07:00", "Gran: ", "g"),
  ("20 09:00", "Cy: > a.jpg | ", "late"),
]

type Line = Int where 0 <= it <= 8
type Pick = Int where 0 <= it <= 5

table Place | folder: Str {
  top       | ""
  favorites | "Best"
  picnic    | "2021-06-01 from Ana"
  side      | "Greetings"
}

type Step =
  | export(first: Line, last: Line, is_other_phone: Bool)
  | export_with_private(first: Line, last: Line, is_other_phone: Bool, Pick)
  | refile(Pick, Place, is_renamed: Bool)
  | rename_folder(Pick)
  | delete(Pick)
  | run

type History = List<Step> where it.size <= 10

// What the family knows. A picture is known by its contents.
data Memory {
  lines: Set<Size> = Set(),  // those of the script that have been exported
  placed: Set<Text> = Set(),
  deleted: Set<Text> = Set(),
  first_sent: Map<Text, Text> = Map(),
  has_refiled: Bool = false,
  extension: Text,  // how the pictures' names end
}

fn lines_between(a: Line, b: Line) -> List<Size> {
  List.filled_by((a - b).abs() + 1, at => min(a, b) + at)
}

fn unpack_lines(lines: [Size], is_other_phone: Bool, extension: Str) {
  unpack(lines.map(at => {
    (when, sender, picture) = script[at]
    name = if is_other_phone and picture != "a" { "{picture}~{at}" } else { "{picture}" }
    "{when} {sender}[{name}.jpg]".replace(".jpg", extension)
  }))
}

// Does `arrive`, which brings these lines of the script, and then sorts the album.
fn Memory.sort_and_check(edit self, lines: [Size], arrive: fn()) {
  before = paths_by_picture()
  arrive()
  is_late_new = not @first_sent.has("late") and not @placed.has("late")
  @lines.extend(lines)
  for at in lines {
    (when, _, picture) = script[at]
    time = "2021-06-{when.replace(" ", "T")}:00.000Z"
    @first_sent[picture] = min(time, @first_sent.get(picture) else time)
  }

  sort_album()
  after = paths_by_picture()
  for picture, path in before {
    may_move = @lines.count(at => script[at].2 == picture) >= 3 and not @placed.has(picture)
    expect after[picture] == path or (may_move and names.folder_of(after[picture]) != "")
  }

  for at in lines { expect after.has(script[at].2) }
  for picture, path in after {
    expect time_of(path) == @first_sent[picture]
    expect not names.is_at_top(path) or @placed.has(picture) or @deleted.has(picture)
  }

  if is_late_new and after.has("late") and after.has("a") and not @has_refiled {
    expect names.folder_of(after["late"]) == names.folder_of(after["a"])
  }
}

// The family sorts the first export by hand, into a folder for each day.
fn Memory.presort(edit self, lines: [Size]) {
  for at in lines {
    (when, _, picture) = script[at]
    name = "{picture}{@extension}"
    if not @placed.has(picture) { move(name, "Day {when[..2]}/{name}") }
    @placed.add(picture)
  }
}

// An export arrives, and a run is made while the folder or the file of one picture is private.
fn Memory.sort_with_private(edit self, lines: [Size], is_other_phone: Bool, pick: Pick) {
  @sort_and_check([], () => {})
  paths = pictures()
  if paths.is_empty() { return }
  path = paths[pick % paths.size]
  extension = @extension
  @sort_and_check(lines, () => {
    unpack_lines(lines, is_other_phone, extension)
    while_private(if names.is_at_top(path) { path } else { names.folder_of(path) }, () => {
      expect run_command("a").exit_code == 1
    })
  })
}

fn Memory.change(edit self, step: Step, number: Int) {
  (:refile(pick, _, _) | :rename_folder(pick) | :delete(pick)) = step else return
  paths = paths_by_picture()
  if paths.is_empty() { return }
  picture = paths.keys()[pick % paths.size]
  path = paths[picture]
  if step is :refile(_, place, is_renamed) {
    name = if is_renamed { "mine {number}.jpg" } else { Text(names.file_name(path)) }
    to = if place is :top { name } else { "{place.folder}/{name}" }
    if to == path { return }
    move(path, to)
    @placed.add(picture)
    @has_refiled = true
  } else if step is :delete(_) {
    remove_file("a/{path}")
    @deleted.add(picture)
    @has_refiled = true
  } else if not names.is_at_top(path) {
    move(names.folder_of(path), "Ours {number}")
    for other, now in paths_by_picture() {
      if now != paths[other] { @placed.add(other) }
    }
  }
}

test "the rules hold through any history" (first: Line, is_presorted: Bool, history: History)
    with scenarios {
  set_time_limit(120s)
  with_tool(() => {
    write_file("a/chat.txt", "")

    // What's sorted by hand is only recognized by a name that holds a date.
    extension = if is_presorted { "~20210601.jpg" } else { ".jpg" }
    var memory = Memory { extension }
    opening = lines_between(0, first)
    if is_presorted {
      unpack_lines(opening, is_other_phone: false, extension)
      memory.presort(opening)
    }

    memory.sort_and_check(opening, () => {
      if not is_presorted { unpack_lines(opening, is_other_phone: false, extension) }
    })

    for number, step in history + [:run] {
      match step {
        :export(a, b, is_other_phone) => {
          lines = lines_between(a, b)
          memory.sort_and_check(lines, () => unpack_lines(lines, is_other_phone, extension))
        }
        :export_with_private(a, b, is_other_phone, pick) => {
          memory.sort_with_private(lines_between(a, b), is_other_phone, pick)
        }
        :run => memory.sort_and_check([], () => {})
        else => memory.change(step, number)
      }
    }
  })
}
