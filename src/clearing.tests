// Which files --clear-copies deletes. All but the first two tests run the real main.
import file_details
import io
import system { FileTime }
import server/scenarios {
  CommandResult, main_host, read_file, remove_file, run_command, write_file,
}
import ./family {
  clear, copies, in_album, move, pictures, snapshot, sort_album, unpack, while_private, with_tool,
}
import ./samples { contents_of, digest }

fn files_at(paths: [Text]) -> Map<Text, File> {
  Map.of(paths, path => {
    contents = contents_of(names.file_name(path))
    modified = FileTime.of(Moment.epoch())
    stat = io.Stat { kind: :file, size: contents.size, modified, device: 1, inode: 1 }
    (path, File { digest: digest(contents), stat })
  })
}

test "a copy is extra if a picture that's in sight has its bytes" {
  copied: List<Text> = ["lake.jpg", "lake~2.jpg", "up.jpg", "gone.jpg", "gone~2.jpg", "shy.jpg"]
  chosen = choose(
    files_at(copied.map(name => "{names.copies_folder}/{name}")),
    files_at(["Best/lake~mine.jpg", "up.jpg", ".trash/shy.jpg"]),
  )
  expect chosen.extras.map(extra => extra.original_path)
    == ["Best/lake~mine.jpg", "Best/lake~mine.jpg", "up.jpg"]
  expect chosen.bytes() == 10
  expect chosen.only_copies == copied[3..].map(name => "{names.copies_folder}/{name}")
}

test "no file is its own original, and none outside the copies' folder is extra" {
  files = files_at([each(".occasions/copies/a.jpg", "Best/a.jpg", "a.jpg")])
  expect choose(files, files) == Clearing { only_copies: files.keys() }
}

fn has_copies_folder() -> Bool { snapshot().1.has(".occasions/copies") }

const messages: List<Text> = [
  "19/06/2021, 14:05 - Ana: IMG-1.jpg (file attached)\npicnic\n",
  "19/06/2021, 14:10 - Ben: IMG-2.jpg (file attached)\n",
  "24/07/2021, 20:00 - Cy: IMG-3.jpg (file attached)\nconcert\n",
  "14/08/2021, 09:30 - Ben: IMG-4.jpg (file attached)\n> IMG-1.jpg\n",
]

fn unpack_first(count: Size) {
  write_file("a/chat.txt", messages[..count].join(""))
  for at, contents in ["blanket", "lake", "trumpets", "swans"][..count] {
    write_file("a/IMG-{at + 1}.jpg", contents)
  }
}

test "old and new copies are cleared and counted, export after export" with scenarios {
  with_tool(() => {
    unpack_first(2)
    expect run_command("--clear-copies a") == CommandResult {
      stdout: """
        IMG-1.jpg -> 2021-06-19 picnic/IMG-1.jpg
        IMG-2.jpg -> 2021-06-19 picnic/IMG-2.jpg
        Extra copies cleared: 0 (0 bytes)

        """,
    }

    unpack_first(3)
    expect run_command("a") == CommandResult {
      stdout: """
        IMG-3.jpg -> 2021-07-24 concert/IMG-3.jpg
        IMG-1.jpg -> .occasions/copies/IMG-1.jpg
        IMG-2.jpg -> .occasions/copies/IMG-2.jpg
        Extra copies in .occasions/copies, which you can delete: 2 more

        """,
    }

    write_file("a/other.txt", "03/04/2021, 10:00 - Ana: hello\n")
    before_refusal = snapshot()
    refused = run_command("--clear-copies a")
    expect refused.exit_code == 2 and refused.stdout == "" and refused.stderr.contains("--dates")
    expect snapshot() == before_refusal

    write_file("a/other.txt", "")
    unpack_first(4)
    moves = """
      IMG-4.jpg -> 2021-06-19 picnic/IMG-4.jpg
      IMG-1.jpg -> .occasions/copies/IMG-1 (2).jpg
      IMG-2.jpg -> .occasions/copies/IMG-2 (2).jpg
      IMG-3.jpg -> .occasions/copies/IMG-3.jpg
      """
    before_preview = snapshot()
    expect run_command("--clear-copies --dry-run a")
      == CommandResult { stdout: "{moves}\nExtra copies to clear: 5 (30 bytes)\n" }
    expect snapshot() == before_preview
    expect run_command("--clear-copies a")
      == CommandResult { stdout: "{moves}\nExtra copies cleared: 5 (30 bytes)\n" }
    expect not has_copies_folder()
    expect run_command("--clear-copies a")
      == CommandResult { stdout: "Extra copies cleared: 0 (0 bytes)\n" }

    unpack_first(2)
    expect run_command("--clear-copies a") == CommandResult {
      stdout: """
        IMG-1.jpg -> .occasions/copies/IMG-1.jpg
        IMG-2.jpg -> .occasions/copies/IMG-2.jpg
        Extra copies cleared: 2 (11 bytes)

        """,
    }
  })
}

test "a gather clears too, and says so before the line about what's left at the top"
    with scenarios {
  with_tool(() => {
    write_file(
      "a/chat.txt",
      """
        19/06/2021, 07:00 - Gran: G-1.jpg (file attached)
        20/06/2021, 07:00 - Gran: G-2.jpg (file attached)
        21/06/2021, 07:00 - Gran: G-3.jpg (file attached)
        22/06/2021, 13:00 - Ana: IMG-1.jpg (file attached)
        lunch
        25/06/2021, 10:00 - Ben: ok

        """,
    )
    for number in 1..=3 { write_file("a/G-{number}.jpg", "rose".repeat(150)) }
    write_file("a/IMG-1.jpg", "soup")
    write_file("a/scan.jpg", "passport")
    expect run_command("--gather --clear-copies a") == CommandResult {
      stdout: """
        G-1.jpg -> Greetings/G-1.jpg
        IMG-1.jpg -> 2021-06 everyday/IMG-1.jpg
        G-2.jpg -> .occasions/copies/G-2.jpg
        G-3.jpg -> .occasions/copies/G-3.jpg
        Extra copies cleared: 2 (1200 bytes)
        Pictures left at the top, since no message sent them: 1

        """,
    }
  })
}

test "the help describes clearing" with scenarios {
  with_tool(() => {
    expect run_command("--help").stdout.contains("--clear-copies  then delete the extra copies")
  })
}

const two_pictures: List<Text> = ["1 10:00 Ana: [lake.jpg] | picnic", "1 10:05 Ben: [swans.jpg]"]
const lake = "2021-06-01 picnic/lake.jpg"

fn set_picnic_aside() {
  for _ in 0..2 {
    unpack(two_pictures)
    sort_album()
  }
}

fn complaint(name: Str, reason: Str) -> Text {
  "occasions: \"a/.occasions/copies/{name}\": {reason}\n"
}

const only_copy = "it may be the only copy, since no readable picture in the album is the same"

type Loss = deleted | hidden | edited | edited_with_same_time | replaced_by_link | moved_into_copies

test "the only copy of a picture is left and named, and the rest are cleared" with scenarios {
  with_tool(() => {
    set_picnic_aside()
    match each(Loss.all) {
      :deleted => remove_file("a/{lake}")
      :hidden => move(lake, ".trash/lake.jpg")
      :edited => write_file("a/{lake}", "cropped")
      :edited_with_same_time => main_host().run_function(() => {
        before = io.stat(in_album(lake)) else panic("it was sorted")
        io.open_to_write(in_album(lake)).write_at(0, "f")
        file_details.set_times(in_album(lake), before.modified, before.modified)
        expect io.stat(in_album(lake)) == before
      })
      :replaced_by_link => main_host().run_function(() => {
        io.remove(in_album(lake))
        file_details.make_symlink("../.occasions/copies/lake.jpg", in_album(lake))
      })
      :moved_into_copies => move(lake, ".occasions/copies/lake.jpg")
    }

    expect clear() == CommandResult {
      exit_code: 1,
      stdout: "Extra copies cleared: 1 (5 bytes)\n",
      stderr: complaint("lake.jpg", only_copy),
    }

    expect copies() == ["lake.jpg"] and read_file("a/.occasions/copies/lake.jpg") == "lake"
  })
}

test "all the copies of a deleted picture stay, until an export brings it back" with scenarios {
  with_tool(() => {
    set_picnic_aside()
    set_picnic_aside()
    remove_file("a/{lake}")
    expect clear().stdout == "Extra copies cleared: 3 (15 bytes)\n"
    expect copies() == ["lake (2).jpg", "lake (3).jpg", "lake.jpg"]
    unpack(two_pictures + ["9 10:00 Cy: [lake~2.jpg]"])
    expect clear() == CommandResult {
      stdout: """
        lake.jpg -> Removed before/lake.jpg
        lake~2.jpg -> .occasions/copies/lake~2.jpg
        swans.jpg -> .occasions/copies/swans.jpg
        Extra copies cleared: 5 (21 bytes)

        """,
    }

    expect pictures() == ["2021-06-01 picnic/swans.jpg", "Removed before/lake.jpg"]
  })
}

test "a copy is cleared wherever the family has put its picture" with scenarios {
  with_tool(() => {
    set_picnic_aside()
    move(lake, each("Best/2021/mine.jpg", "mine.jpg", "lake.jpg"))
    expect clear() == CommandResult { stdout: "Extra copies cleared: 2 (9 bytes)\n" }
    expect pictures().size == 2 and not has_copies_folder()
  })
}

test "copies stay for as long as their pictures can't be read" with scenarios {
  with_tool(() => {
    set_picnic_aside()
    move("2021-06-01 picnic/swans.jpg", "Best/swans.jpg")
    while_private(each(lake, "2021-06-01 picnic"), () => {
      result = run_command("a --clear-copies")
      expect result.exit_code == 1 and result.stdout == "Extra copies cleared: 1 (5 bytes)\n"
      expect result.stderr.ends_with(complaint("lake.jpg", only_copy))
    })

    expect clear() == CommandResult { stdout: "Extra copies cleared: 1 (4 bytes)\n" }
  })
}

test "whatever else is in the copies' folder is left and named" with scenarios {
  with_tool(() => {
    set_picnic_aside()
    write_file("a/.occasions/copies/.DS_Store", "")
    write_file("a/.occasions/copies/scan.jpg", "passport")
    write_file("a/.occasions/copies/keep/lake.jpg", "lake")
    write_file("a/.occasions/copies/private.jpg", "lake")
    main_host().run_function(() => {
      file_details.make_symlink("../../2021-06-01 picnic/lake.jpg", "a/.occasions/copies/link.jpg")
      file_details.make_pipe("a/.occasions/copies/pipe.jpg", 0o644)
      file_details.chmod("a/.occasions/copies/private.jpg", 0)
    })

    expect clear() == CommandResult {
      exit_code: 1,
      stdout: "Extra copies cleared: 2 (9 bytes)\n",
      stderr: complaint("keep", "it's a folder")
        + complaint("link.jpg", "it's a symbolic link, which isn't followed")
        + complaint("pipe.jpg", "it's a pipe, a socket or a device that can't be used here")
        + complaint("private.jpg", "access is denied")
        + complaint(".DS_Store", only_copy)
        + complaint("scan.jpg", only_copy),
    }

    expect copies() == [".DS_Store", "keep", "link.jpg", "pipe.jpg", "private.jpg", "scan.jpg"]
    expect read_file("a/.occasions/copies/keep/lake.jpg") == "lake"
  })
}

type StandIn = link | file | private_folder

test "nothing is cleared if the copies' folder can't be opened" with scenarios {
  with_tool(() => {
    unpack(two_pictures)
    sort_album()
    (stand_in, at) = (each(StandIn.all), in_album(".occasions/copies"))
    main_host().run_function(() => match stand_in {
      :link => file_details.make_symlink("../2021-06-01 picnic", at)
      :file => io.save(at, "lake")
      :private_folder => file_details.make_folder(at, 0)
    })

    result = run_command("a --clear-copies")
    expect result.exit_code == 1 and result.stdout == "Extra copies cleared: 0 (0 bytes)\n"
    expect result.stderr.lines().size == 1 and result.stderr.contains(".occasions/copies")
    expect pictures().size == 2
  })
}

test "no copy is counted in a folder that can't be changed, even by a dry run" with scenarios {
  with_tool(() => {
    set_picnic_aside()
    main_host().run_function(() => file_details.chmod("a/.occasions/copies", 0o555))
    expect clear() == CommandResult {
      exit_code: 1,
      stdout: "Extra copies cleared: 0 (0 bytes)\n",
      stderr: ["lake.jpg", "swans.jpg"].map(name => complaint(name, "access is denied")).join(""),
    }

    unpack(two_pictures)
    expect run_command("a --clear-copies -n").stdout.ends_with("to clear: 0 (0 bytes)\n")
    expect run_command("a --clear-copies").stdout == "Extra copies cleared: 0 (0 bytes)\n"
    expect copies() == ["lake.jpg", "swans.jpg"]
  })
}

test "an empty copies' folder is removed, but only by clearing" with scenarios {
  with_tool(() => {
    set_picnic_aside()
    for name in copies() { remove_file("a/.occasions/copies/{name}") }
    sort_album()
    expect has_copies_folder()
    expect clear() == CommandResult { stdout: "Extra copies cleared: 0 (0 bytes)\n" }
    expect not has_copies_folder()
  })
}

test "a copy that's a hard link to its picture is cleared" with scenarios {
  with_tool(() => {
    unpack(two_pictures)
    main_host().run_function(() => file_details.make_hard_link("a/lake.jpg", "a/lake (1).jpg"))
    result = clear()
    expect result.exit_code == 0 and result.stdout.ends_with("cleared: 1 (4 bytes)\n")
    expect read_file("a/{lake}") == "lake"
  })
}
