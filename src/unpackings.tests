// Exports that overlap or are unpacked again add no picture twice, even if they give their files
// their messages' times.
import file_details
import server/scenarios { CommandResult, main_host, remove_file, run_command, write_file }
import ./family {
  clear, duplicate, move, pictures, sort_album, time_of, unpack, while_private, with_tool,
}
import ./names
import ./samples { export_of, picnic, picnic_lines, roses, two_days, two_days_sorted }

fn all_in(folder: Str) -> List<Text> { ["p1", "p2", "p3"].map(name => "{folder}/{name}.jpg") }

fn sort_picnic() {
  unpack(picnic_lines, with_times: true)
  expect clear().exit_code == 0
}

test "an old export's files are cleared, though they have their pictures' times" with scenarios {
  with_tool(() => {
    sort_picnic()
    for _ in 0..2 {
      unpack(picnic_lines, with_times: true)
      expect clear() == CommandResult {
        stdout: """
          p1.jpg -> .occasions/copies/p1.jpg
          p2.jpg -> .occasions/copies/p2.jpg
          p3.jpg -> .occasions/copies/p3.jpg
          Extra copies cleared: 3 (6 bytes)

          """,
      }

      expect pictures() == all_in(picnic)
    }
  })
}

test "a picture that's moved to the top stays, and so does an edit, though a copy takes its place"
    with scenarios {
  with_tool(() => {
    sort_picnic()
    name = each("p1.jpg", "p1 (2).jpg")
    move("{picnic}/p1.jpg", name)
    duplicate(name, "{picnic}/p1.jpg")
    if each(false, true) { write_file("a/{name}", "rotated") }
    if each(false, true) {
      write_file("a/chat.txt", export_of(picnic_lines + ["25 10:00 Cy: hello"]))
    }

    for _ in 0..2 { sort_album() }
    expect pictures() == all_in(picnic) + [Text(name)]
  })
}

test "an old export's file isn't given to another phone's message by its undated name"
    with scenarios {
  with_tool(() => {
    sort_picnic()
    write_file("a/other.txt", export_of(["2 08:15 Ben: [p1.jpg]"]))
    sort_album()
    unpack(picnic_lines, with_times: true)
    for _ in 0..2 { sort_album() }
    expect pictures() == all_in(picnic) and time_of("{picnic}/p1.jpg") == "2021-06-19T14:05:00.000Z"
  })
}

test "a copy that waited while its picture was private is set aside, though that has since moved"
    with scenarios {
  with_tool(() => {
    sort_picnic()
    unpack(picnic_lines, with_times: true)
    while_private(picnic, () => expect run_command("a").exit_code == 1)
    move(picnic, "Mia picnic")
    sort_album()
    expect pictures() == all_in("Mia picnic")
  })
}

type Shot = p1 | p2 | p3

// An archive has the picnic's first pictures. Its text is new if it has more than any before it.
data Archive { last: Shot, has_times: Bool, keeps_both: Bool }

type Step =
  | unpack(Archive)
  | rename_folder(Shot)
  | refile(Shot)
  | copy_to_top(Shot)
  | sort
  | sort_while_private(Shot)

type History = List<Step> where it.size <= 6

fn free_name(name: Str) -> Text {
  var path = "{name}.jpg", number = 1
  while pictures().has(path) {
    number += 1
    path = "{name} ({number}).jpg"
  }

  path
}

fn Archive.unpack(self) {
  for shot in Shot.all[..Int(@last) + 1] {
    name = "{shot.name}.jpg"
    if @keeps_both and pictures().has(name) { move(name, free_name(shot.name)) }
  }

  unpack(picnic_lines[..Int(@last) + 1], with_times: @has_times)
}

test "however exports are unpacked again, the album has just the files that it had" (
  history: History,
) with scenarios {
  set_time_limit(120s)
  with_tool(() => {
    sort_picnic()
    var paths = all_in(picnic)
    for number, step in history + [:sort] {
      match step {
        :unpack(archive) => archive.unpack()
        :rename_folder(shot) => {
          folder = Text(names.folder_of(paths[Int(shot)]))
          move(folder, "Ours {number}")
          paths = paths.map(path => path.replace(folder, "Ours {number}"))
        }
        :refile(shot) => {
          move(paths[Int(shot)], "Best/{number}.jpg")
          paths[Int(shot)] = "Best/{number}.jpg"
        }
        :copy_to_top(shot) => duplicate(paths[Int(shot)], free_name(shot.name))
        :sort => {
          sort_album()
          expect pictures() == paths.sorted()
        }

        // A picture that has just been moved to a private folder would count as removed.
        :sort_while_private(shot) => {
          sort_album()
          Archive { last: :p3, has_times: true, keeps_both: false }.unpack()
          while_private(
            names.folder_of(paths[Int(shot)]),
            () => expect run_command("a").exit_code == 1,
          )
        }
      }
    }
  })
}

test "an overlapping export adds each picture once, whatever it's called there" with scenarios {
  with_tool(() => {
    unpack(two_days)
    sort_album()
    unpack(["1 10:30 Benny: [b~2.jpg]", "5 18:00 Ben: [c.jpg] | concert", "5 18:05 Ben: [d.jpg]"])
    expect run_command("a") == CommandResult {
      stdout: """
        d.jpg -> 2021-06-05 concert/d.jpg
        b~2.jpg -> .occasions/copies/b~2.jpg
        c.jpg -> .occasions/copies/c.jpg
        Extra copies in .occasions/copies, which you can delete: 2 more

        """,
    }
  })
}

test "the same export can be unpacked again and again" with scenarios {
  with_tool(() => {
    for _ in 0..3 {
      unpack(two_days + ["7 09:00 Cy: [a~2.jpg]"])
      sort_album()
      expect pictures() == two_days_sorted
    }
  })
}

test "a second copy that a file manager numbered is set aside" with scenarios {
  with_tool(() => {
    unpack(two_days)
    write_file("a/a (1).jpg", "a")
    sort_album()
    expect pictures() == two_days_sorted
  })
}

test "copies that are hard links to one file are set aside" with scenarios {
  with_tool(() => {
    unpack(roses)
    remove_file("a/g~2.jpg")
    main_host().run_function(() => file_details.make_hard_link("a/g.jpg", "a/g~2.jpg"))
    sort_album()
    expect pictures() == ["Greetings/g.jpg"]
  })
}

test "an export's copy is set aside even if it already has its message's time" with scenarios {
  with_tool(() => {
    unpack(two_days)
    sort_album()
    unpack(two_days + ["9 10:00 Cy: hello"], with_times: true)
    sort_album()
    expect pictures() == two_days_sorted
  })
}
