// These tests run the real main on a simulated machine, whose album is the folder `a`.
import file_details
import server/scenarios { CommandResult, main_host, run_command, write_file }
import ./export
import ./samples { contents_of, export_of }

fn with_tool(scene: fn()) { scenarios.run(main, autostart: false, scene) }

// Unpacks an export into the album: its text, and each picture that it names.
fn unpack(lines: [Str]) {
  text = export_of(lines)
  write_file("a/chat.txt", text)
  for message in export.parse(text) catch _ { panic("ambiguous dates") } {
    if message.attachment is some(name) { write_file("a/{name}", contents_of(name)) }
  }
}

const two_days: List<Str> = [
  "1 10:00 Ana: [a.jpg] | picnic",
  "1 10:30 Ben: [b.jpg]",
  "5 18:00 Ben: [c.jpg] | concert",
]

const two_days_sorted: List<Text> = [
  "2021-06-01 picnic/a.jpg",
  "2021-06-01 picnic/b.jpg",
  "2021-06-05 concert/c.jpg",
]

fn sort_album() {
  result = run_command("a")
  expect result.exit_code == 0 and result.stderr == ""
}

// The paths of the album's pictures, without those in hidden folders.
fn pictures() -> List<Text> {
  entries = main_host().run_function(() => io.walk("a", path => not path.starts_with(".")))
  entries.map(entry => entry.name).filter(name => name.ends_with(".jpg"))
}

test "each picture moves to its occasion's folder, and a second run does nothing" with scenarios {
  with_tool(() => {
    unpack(two_days)
    expect run_command("a") == CommandResult {
      stdout: """
        a.jpg -> 2021-06-01 picnic/a.jpg
        b.jpg -> 2021-06-01 picnic/b.jpg
        c.jpg -> 2021-06-05 concert/c.jpg

        """,
    }

    expect pictures() == two_days_sorted
    expect run_command("a") == CommandResult {}
  })
}

test "a dry run prints the same moves, and changes nothing" with scenarios {
  with_tool(() => {
    unpack(two_days)
    before = main_host().edit_disk(disk => disk.files)
    preview = run_command("a --dry-run")
    expect main_host().edit_disk(disk => disk.files) == before
    expect run_command("a") == preview
  })
}

test "a later export extends an occasion at either end, and doesn't rename it" with scenarios {
  with_tool(() => {
    unpack(two_days)
    sort_album()
    unpack(["4 23:00 Cy: [z.jpg]", "5 16:00 Ana: [d.jpg] | queue", "5 20:00 Cy: [e.jpg] | encore"])
    sort_album()
    expect pictures().filter(path => not two_days_sorted.has(path))
      == ["2021-06-04 from Cy/z.jpg", "2021-06-05 concert/d.jpg", "2021-06-05 concert/e.jpg"]
  })
}

test "pictures that bridge two occasions go to the nearer, and don't merge them" with scenarios {
  with_tool(() => {
    unpack(["1 10:00 Ana: [a.jpg] | picnic", "1 16:00 Ben: [b.jpg] | concert"])
    sort_album()
    unpack(["1 12:00 Cy: [c.jpg]", "1 14:00 Cy: [d.jpg]"])
    sort_album()
    expect pictures() == [
      "2021-06-01 concert/b.jpg",
      "2021-06-01 concert/d.jpg",
      "2021-06-01 picnic/a.jpg",
      "2021-06-01 picnic/c.jpg",
    ]
  })
}

test "a name that's in use isn't used again" with scenarios {
  with_tool(() => {
    unpack(["1 10:00 Ana: [a.jpg] | picnic", "1 18:00 Ben: [b.jpg] | picnic"])
    sort_album()
    unpack(["1 10:05 Cy: [a.jpg]"])
    write_file("a/a.jpg", "another phone's picture")
    sort_album()
    expect pictures()
      == ["2021-06-01 picnic (2)/b.jpg", "2021-06-01 picnic/a (2).jpg", "2021-06-01 picnic/a.jpg"]
  })
}

test "a damaged catalog stops the run" with scenarios {
  with_tool(() => {
    unpack(two_days)
    write_file("a/.occasions/catalog", each("", "nonsense"))
    result = run_command("a")
    expect result.exit_code == 2 and result.stderr.contains("damaged")
    expect pictures() == ["a.jpg", "b.jpg", "c.jpg"]
  })
}

test "a folder that's missing or has no export is refused" with scenarios {
  with_tool(() => {
    expect run_command("a")
      == CommandResult { exit_code: 2, stderr: "occasions: \"a\": no such file or folder\n" }
    write_file("a/shopping.txt", "milk")
    result = run_command("a")
    expect result.exit_code == 2 and result.stderr.contains("no chat export")
  })
}

test "dates that could be read either way need --dates" with scenarios {
  with_tool(() => {
    write_file("a/chat.txt", "3/4/21, 10:00 - Ana: a.jpg (file attached)")
    write_file("a/a.jpg", "a")
    result = run_command("a")
    expect result.exit_code == 2 and result.stderr.contains("--dates")
    expect run_command("a --dates month-first").stdout.contains("2021-03-04 from Ana/a.jpg")
  })
}

test "a picture that can't be read is reported, and the rest are sorted" with scenarios {
  with_tool(() => {
    unpack(two_days)
    main_host().run_function(() => file_details.chmod("a/b.jpg", 0))
    result = run_command("a")
    expect result.exit_code == 1 and result.stderr.contains("b.jpg")
    expect result.stdout.contains("concert/c.jpg") and not result.stdout.contains("b.jpg")
  })
}
