// These tests run the real main on a simulated machine, whose album is the folder `a`.
import file_details
import server/scenarios { CommandResult, main_host, run_command, write_file }
import ./export
import ./samples { contents_of, export_of }

fn with_tool(scene: fn()) { scenarios.run(main, autostart: false, scene) }

// Unpacks an export into the album: its text, and each picture that it names.
fn unpack(lines: [Str]) {
  text = export_of(lines)
  write_file("a/chat.txt", text)
  for message in export.parse(text) catch _ { panic("ambiguous dates") } {
    if message.attachment is some(name) { write_file("a/{name}", contents_of(name)) }
  }
}

const two_days: List<Str> = [
  "1 10:00 Ana: [a.jpg] | picnic",
  "1 10:30 Ben: [b.jpg]",
  "5 18:00 Ben: [c.jpg] | concert",
]

test "each picture's folder is printed" with scenarios {
  with_tool(() => {
    unpack(two_days)
    expect run_command("a").stdout == """
      a.jpg -> 2021-06-01 picnic/a.jpg
      b.jpg -> 2021-06-01 picnic/b.jpg
      c.jpg -> 2021-06-05 concert/c.jpg

      """
  })
}

test "a folder that's missing or has no export is refused" with scenarios {
  with_tool(() => {
    expect run_command("a")
      == CommandResult { exit_code: 2, stderr: "occasions: \"a\": no such file or folder\n" }
    write_file("a/shopping.txt", "milk")
    result = run_command("a")
    expect result.exit_code == 2 and result.stderr.contains("no chat export")
  })
}

test "dates that could be read either way need --dates" with scenarios {
  with_tool(() => {
    write_file("a/chat.txt", "3/4/21, 10:00 - Ana: a.jpg (file attached)")
    write_file("a/a.jpg", "a")
    result = run_command("a")
    expect result.exit_code == 2 and result.stderr.contains("--dates")
    expect run_command("a --dates month-first").stdout.contains("2021-03-04 from Ana/a.jpg")
  })
}

test "a picture that can't be read is reported, and the rest are sorted" with scenarios {
  with_tool(() => {
    unpack(two_days)
    main_host().run_function(() => file_details.chmod("a/b.jpg", 0))
    result = run_command("a")
    expect result.exit_code == 1 and result.stderr.contains("b.jpg")
    expect result.stdout.contains("concert/c.jpg") and not result.stdout.contains("b.jpg")
  })
}
