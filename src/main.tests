// What the command prints and how it exits. The tests of each rule are in files named for their
// subjects, and family.tests and samples.tests have the helpers that they share.
import file_details
import server/scenarios { CommandResult, main_host, run_command, write_file }
import ./family { pictures, unpack, with_tool }
import ./samples { two_days, two_days_sorted }

test "each picture moves to its occasion's folder, and a second run does nothing" with scenarios {
  with_tool(() => {
    unpack(two_days)
    expect run_command("a") == CommandResult {
      stdout: """
        a.jpg -> 2021-06-01 picnic/a.jpg
        b.jpg -> 2021-06-01 picnic/b.jpg
        c.jpg -> 2021-06-05 concert/c.jpg

        """,
    }

    expect pictures() == two_days_sorted
    expect run_command("a") == CommandResult {}
  })
}

test "a dry run prints the same moves, and changes nothing" with scenarios {
  with_tool(() => {
    unpack(two_days)
    before = main_host().edit_disk(disk => disk.files)
    preview = run_command("a --dry-run")
    expect main_host().edit_disk(disk => disk.files) == before
    expect run_command("a") == preview
  })
}

test "a damaged catalog stops the run" with scenarios {
  with_tool(() => {
    unpack(two_days)
    write_file("a/.occasions/catalog", each("", "nonsense"))
    result = run_command("a")
    expect result.exit_code == 2 and result.stdout == "" and result.stderr.contains("damaged")
    expect pictures() == ["a.jpg", "b.jpg", "c.jpg"]
  })
}

test "a folder that's missing or has no export is refused" with scenarios {
  with_tool(() => {
    expect run_command("a")
      == CommandResult { exit_code: 2, stderr: "occasions: \"a\": no such file or folder\n" }
    write_file("a/shopping.txt", "milk")
    if each(false, true) { write_file("a/a.jpg", "a") }
    result = run_command("a")
    expect result.exit_code == 2
      and result.stdout == ""
      and result.stderr.contains("no chat export")
  })
}

test "dates that could be read either way need --dates" with scenarios {
  with_tool(() => {
    write_file("a/chat.txt", "3/4/21, 10:00 - Ana: a.jpg (file attached)")
    write_file("a/a.jpg", "a")
    result = run_command("a")
    expect result.exit_code == 2 and result.stderr.contains("--dates")
    expect run_command("a --dates month-first").stdout.contains("2021-03-04 from Ana/a.jpg")
  })
}

test "a picture that can't be read is reported, and the rest are sorted" with scenarios {
  with_tool(() => {
    unpack(two_days)
    main_host().run_function(() => file_details.chmod("a/b.jpg", 0))
    result = run_command("a")
    expect result.exit_code == 1 and result.stderr.contains("b.jpg")
    expect result.stdout.contains("concert/c.jpg") and not result.stdout.contains("b.jpg")
  })
}

test "an export that can't be read isn't reported as missing" with scenarios {
  with_tool(() => {
    unpack(two_days)
    main_host().run_function(() => file_details.chmod("a/chat.txt", 0))
    expect run_command("a")
      == CommandResult { exit_code: 2, stderr: "occasions: \"a/chat.txt\": access is denied\n" }
  })
}

test "--dates settles an export with a 12-hour clock" with scenarios {
  with_tool(() => {
    write_file(
      "a/chat.txt",
      """
        3/4/21, 11:30 PM - Ana: a.jpg (file attached)
        Birthday cake
        3/5/21, 12:10 AM - Ben: b.jpg (file attached)
        3/5/21, 12:10 PM - Ana: c.jpg (file attached)

        """,
    )
    for name in ["a", "b", "c"] { write_file("a/{name}.jpg", name) }
    expect run_command("--dates month-first a") == CommandResult {
      stdout: """
        a.jpg -> 2021-03-04 birthday cake/a.jpg
        b.jpg -> 2021-03-04 birthday cake/b.jpg
        c.jpg -> 2021-03-05 from Ana/c.jpg

        """,
    }
  })
}
