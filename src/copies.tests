// These tests run the real main with --clear-copies, on a simulated machine.
import server/scenarios { CommandResult, run_command, write_file }
import ./family { snapshot, with_tool }

fn has_copies_folder() -> Bool { snapshot().1.has(".occasions/copies") }

const messages: List<Text> = [
  "19/06/2021, 14:05 - Ana: IMG-1.jpg (file attached)\npicnic\n",
  "19/06/2021, 14:10 - Ben: IMG-2.jpg (file attached)\n",
  "24/07/2021, 20:00 - Cy: IMG-3.jpg (file attached)\nconcert\n",
  "14/08/2021, 09:30 - Ben: IMG-4.jpg (file attached)\n> IMG-1.jpg\n",
]

fn unpack_first(count: Size) {
  write_file("a/chat.txt", messages[..count].join(""))
  for at, contents in ["blanket", "lake", "trumpets", "swans"][..count] {
    write_file("a/IMG-{at + 1}.jpg", contents)
  }
}

test "the ticket's album is cleared, export after export" with scenarios {
  with_tool(() => {
    unpack_first(2)
    expect run_command("--clear-copies a") == CommandResult {
      stdout: """
        IMG-1.jpg -> 2021-06-19 picnic/IMG-1.jpg
        IMG-2.jpg -> 2021-06-19 picnic/IMG-2.jpg
        Extra copies cleared: 0 (0 bytes)

        """,
    }

    unpack_first(3)
    expect run_command("a") == CommandResult {
      stdout: """
        IMG-3.jpg -> 2021-07-24 concert/IMG-3.jpg
        IMG-1.jpg -> .occasions/copies/IMG-1.jpg
        IMG-2.jpg -> .occasions/copies/IMG-2.jpg
        Extra copies in .occasions/copies, which you can delete: 2 more

        """,
    }

    write_file("a/other.txt", "03/04/2021, 10:00 - Ana: hello\n")
    before_refusal = snapshot()
    refused = run_command("--clear-copies a")
    expect refused.exit_code == 2 and refused.stdout == "" and refused.stderr.contains("--dates")
    expect snapshot() == before_refusal

    write_file("a/other.txt", "")
    unpack_first(4)
    moves = """
      IMG-4.jpg -> 2021-06-19 picnic/IMG-4.jpg
      IMG-1.jpg -> .occasions/copies/IMG-1 (2).jpg
      IMG-2.jpg -> .occasions/copies/IMG-2 (2).jpg
      IMG-3.jpg -> .occasions/copies/IMG-3.jpg
      """
    before_preview = snapshot()
    expect run_command("--clear-copies --dry-run a")
      == CommandResult { stdout: "{moves}\nExtra copies to clear: 5 (30 bytes)\n" }
    expect snapshot() == before_preview
    expect run_command("--clear-copies a")
      == CommandResult { stdout: "{moves}\nExtra copies cleared: 5 (30 bytes)\n" }
    expect not has_copies_folder()
    expect run_command("--clear-copies a")
      == CommandResult { stdout: "Extra copies cleared: 0 (0 bytes)\n" }

    unpack_first(2)
    expect run_command("--clear-copies a") == CommandResult {
      stdout: """
        IMG-1.jpg -> .occasions/copies/IMG-1.jpg
        IMG-2.jpg -> .occasions/copies/IMG-2.jpg
        Extra copies cleared: 2 (11 bytes)

        """,
    }
  })
}

test "a gather clears too, and says so before the line about what's left at the top"
    with scenarios {
  with_tool(() => {
    write_file(
      "a/chat.txt",
      """
        19/06/2021, 07:00 - Gran: G-1.jpg (file attached)
        20/06/2021, 07:00 - Gran: G-2.jpg (file attached)
        21/06/2021, 07:00 - Gran: G-3.jpg (file attached)
        22/06/2021, 13:00 - Ana: IMG-1.jpg (file attached)
        lunch
        25/06/2021, 10:00 - Ben: ok

        """,
    )
    for number in 1..=3 { write_file("a/G-{number}.jpg", "rose".repeat(150)) }
    write_file("a/IMG-1.jpg", "soup")
    write_file("a/scan.jpg", "passport")
    expect run_command("--gather --clear-copies a") == CommandResult {
      stdout: """
        G-1.jpg -> Greetings/G-1.jpg
        IMG-1.jpg -> 2021-06 everyday/IMG-1.jpg
        G-2.jpg -> .occasions/copies/G-2.jpg
        G-3.jpg -> .occasions/copies/G-3.jpg
        Extra copies cleared: 2 (1200 bytes)
        Pictures left at the top, since no message sent them: 1

        """,
    }
  })
}

test "the help describes clearing" with scenarios {
  with_tool(() => {
    expect run_command("--help").stdout.contains("--clear-copies  then delete the extra copies")
  })
}
