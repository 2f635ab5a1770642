// The rules that gathering must keep, over generated histories of exports and the family's changes.
import server/scenarios { write_file }
import ./family { gather, move, paths_by_picture, sort_album, unpack, with_tool }
import ./names

type Day = Int where 1 <= it <= 5
type Pick = Int where 0 <= it <= 11
type Count = Int where 1 <= it <= 3

table Slot | hour: Str | sender: Str {
  morning  | "07"      | "Gran"
  evening  | "19"      | "Ana"
}

table Place | folder: Str {
  favorites | "Best"
  month     | "2021-06 everyday"
  trip      | "2021-06-01 from Ana"
  trash     | ".trash"
}

type Step =
  | send(Day, Slot, Count)
  | reply(Pick)
  | repeat(Pick)
  | refile(Pick, Place)
  | rename_folder(Pick)
  | add_note(Pick)
  | sort
  | gather

type History = List<Step> where it.size <= 12

// What the family knows. A picture is known by its contents.
data Memory {
  lines: List<Text> = [],  // the messages since the last export
  placed: Set<Text> = Set(),
  repeated: Set<Text> = Set(),
  our_folders: Set<Text> = Set(),    // those that they renamed or left a note in
  replies: Map<Text, Text> = Map(),  // the originals of the replies in `lines`
}

fn Memory.send(edit self, day: Int, slot: Slot, count: Int, name: Str) {
  for at in 0..count {
    @lines.push("{day} {slot.hour}:0{at} {slot.sender}: [{name}-{at}.jpg]")
  }
}

fn Memory.run(edit self, is_gathering: Bool) {
  before = paths_by_picture()
  unpack(@lines + ["30 23:00 Ana: ok"])
  if is_gathering { _ = gather() } else { sort_album() }
  after = paths_by_picture()
  ours = @our_folders.union(Set.of(before.filter_map((picture, path) => {
    if @placed.has(picture) { Text(names.folder_of(path)) } else { none }
  })))

  for picture, path in before {
    if after[picture] == path { continue }
    expect not @placed.has(picture)
    if @repeated.has(picture) and names.folder_of(after[picture]) == "Greetings" { continue }
    expect is_gathering and not ours.has(names.folder_of(path)) and not path.contains("everyday")
  }

  for reply, original in @replies {
    if not @placed.has(original) and not @repeated.has(original) {
      expect names.folder_of(after[reply]) == names.folder_of(after[original])
    }
  }

  @lines = []
  @replies = Map()
}

fn Memory.change(edit self, step: Step, pick: Pick, number: Int) {
  paths = paths_by_picture().filter((_, path) => not path.starts_with("Greetings"))
  if paths.is_empty() { return }
  picture = paths.keys()[pick % paths.size]
  folder = names.folder_of(paths[picture])
  if step is :reply(_) {
    @lines.push("{number + 10} 12:00 Cy: > {picture}.jpg | [{number}.jpg]")
    @replies["{number}"] = picture
  } else if step is :repeat(_) {
    for day in 25..=28 {
      @lines.push("{day} 07:00 Gran: [{picture}.jpg] | Good morning")
    }

    @repeated.add(picture)
  } else if step is :refile(_, place) {
    move(paths[picture], "{place.folder}/mine {number}.jpg")
    @placed.add(picture)
  } else if step is :add_note(_) {
    write_file("a/{folder}/notes.txt", "")
    @our_folders.add(folder)
  } else {
    move(folder, "2021-06-01 ours {number}")
    @our_folders = @our_folders.filter(other => other != folder)
    @our_folders.add("2021-06-01 ours {number}")
    @placed.extend(paths.filter((_, path) => names.folder_of(path) == folder).keys())
  }
}

// The album begins with pictures on each of three days, which are a trip if there are enough.
test "gathering keeps its rules through any history" (
  counts: [Count; 3],
  is_gathered: Bool,
  history: History,
) with scenarios {
  set_time_limit(120s)
  with_tool(() => {
    write_file("a/chat.txt", "")
    var memory = Memory {}
    for at, count in counts { memory.send(at + 1, :evening, min(count + 1, 3), "day{at}") }
    memory.run(is_gathered)
    for number, step in history + [:gather] {
      match step {
        :send(day, slot, count) => memory.send(day, slot, count, "{number}")
        :sort | :gather => memory.run(is_gathering: step is :gather)
        :reply(pick)
            | :repeat(pick)
            | :refile(pick, _)
            | :rename_folder(pick)
            | :add_note(pick) => {
          memory.change(step, pick, number)
        }
      }
    }
  })
}
