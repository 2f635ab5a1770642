// These tests run the real main on a simulated machine.
import file_details
import server/scenarios { CommandResult, main_host, remove_file, run_command, write_file }
import ./family { move, pictures, sort_album, time_of, unpack, while_private, with_tool }
import ./samples { roses, two_days, two_days_sorted }

test "each picture moves to its occasion's folder, and a second run does nothing" with scenarios {
  with_tool(() => {
    unpack(two_days)
    expect run_command("a") == CommandResult {
      stdout: """
        a.jpg -> 2021-06-01 picnic/a.jpg
        b.jpg -> 2021-06-01 picnic/b.jpg
        c.jpg -> 2021-06-05 concert/c.jpg

        """,
    }

    expect pictures() == two_days_sorted
    expect run_command("a") == CommandResult {}
  })
}

test "a dry run prints the same moves, and changes nothing" with scenarios {
  with_tool(() => {
    unpack(two_days)
    before = main_host().edit_disk(disk => disk.files)
    preview = run_command("a --dry-run")
    expect main_host().edit_disk(disk => disk.files) == before
    expect run_command("a") == preview
  })
}

test "a damaged catalog stops the run" with scenarios {
  with_tool(() => {
    unpack(two_days)
    write_file("a/.occasions/catalog", each("", "nonsense"))
    result = run_command("a")
    expect result.exit_code == 2 and result.stderr.contains("damaged")
    expect pictures() == ["a.jpg", "b.jpg", "c.jpg"]
  })
}

test "a folder that's missing or has no export is refused" with scenarios {
  with_tool(() => {
    expect run_command("a")
      == CommandResult { exit_code: 2, stderr: "occasions: \"a\": no such file or folder\n" }
    write_file("a/shopping.txt", "milk")
    result = run_command("a")
    expect result.exit_code == 2 and result.stderr.contains("no chat export")
  })
}

test "dates that could be read either way need --dates" with scenarios {
  with_tool(() => {
    write_file("a/chat.txt", "3/4/21, 10:00 - Ana: a.jpg (file attached)")
    write_file("a/a.jpg", "a")
    result = run_command("a")
    expect result.exit_code == 2 and result.stderr.contains("--dates")
    expect run_command("a --dates month-first").stdout.contains("2021-03-04 from Ana/a.jpg")
  })
}

test "a picture that can't be read is reported, and the rest are sorted" with scenarios {
  with_tool(() => {
    unpack(two_days)
    main_host().run_function(() => file_details.chmod("a/b.jpg", 0))
    result = run_command("a")
    expect result.exit_code == 1 and result.stderr.contains("b.jpg")
    expect result.stdout.contains("concert/c.jpg") and not result.stdout.contains("b.jpg")
  })
}

test "a picture that a person has moved or renamed stays there" with scenarios {
  with_tool(() => {
    unpack(two_days)
    sort_album()
    place = each(
      "a.jpg",
      "mine.jpg",
      "Best/a.jpg",
      "2021-06-01 picnic/us.jpg",
      "2021-06-05 concert/a.jpg",
    )
    move("2021-06-01 picnic/a.jpg", place)
    unpack(["1 10:40 Cy: [d.jpg]"])
    sort_album()
    sort_album()
    expect pictures() == (two_days_sorted[1..] + [Text(place), "2021-06-01 picnic/d.jpg"]).sorted()
  })
}

test "a picture that a person has taken to the top stays there when it's edited" with scenarios {
  with_tool(() => {
    unpack(two_days)
    sort_album()
    move("2021-06-01 picnic/a.jpg", "a.jpg")
    if each(true, false) { sort_album() }
    write_file("a/a.jpg", "rotated")
    sort_album()
    expect pictures().has("a.jpg")
  })
}

test "an overlapping export adds each picture once, whatever it's called there" with scenarios {
  with_tool(() => {
    unpack(two_days)
    sort_album()
    unpack(["1 10:30 Benny: [b~2.jpg]", "5 18:00 Ben: [c.jpg] | concert", "5 18:05 Ben: [d.jpg]"])
    expect run_command("a") == CommandResult {
      stdout: """
        d.jpg -> 2021-06-05 concert/d.jpg
        b~2.jpg -> .occasions/copies/b~2.jpg
        c.jpg -> .occasions/copies/c.jpg
        Extra copies in .occasions/copies, which you can delete: 2 more

        """,
    }
  })
}

test "the same export can be unpacked again and again" with scenarios {
  with_tool(() => {
    for _ in 0..3 {
      unpack(two_days + ["7 09:00 Cy: [a~2.jpg]"])
      sort_album()
      expect pictures() == two_days_sorted
    }
  })
}

test "an export doesn't disturb a picture that a person has placed" with scenarios {
  with_tool(() => {
    unpack(two_days)
    sort_album()
    place = each("a.jpg", "mine.jpg", "Best/a.jpg")
    move("2021-06-01 picnic/a.jpg", place)

    if each(true, false) { sort_album() }
    unpack(two_days + ["9 10:00 Cy: hello"])
    sort_album()
    expect pictures() == two_days_sorted[1..] + [Text(place)]
    expect time_of(place) == "2021-06-01T10:00:00.000Z"
  })
}

test "a picture that the family removed isn't put back in its occasion" with scenarios {
  with_tool(() => {
    unpack(two_days)
    sort_album()
    remove_file("a/2021-06-05 concert/c.jpg")
    if each(true, false) { sort_album() }
    unpack(two_days + ["6 10:00 Cy: [c~2.jpg]"])
    sort_album()
    unpack(two_days + ["5 18:05 Cy: [d.jpg]"])
    sort_album()
    expect pictures() == two_days_sorted[..2] + ["2021-06-05 concert/d.jpg", "Removed before/c.jpg"]
  })
}

test "a picture that's taken to the top by copying and deleting stays there" with scenarios {
  with_tool(() => {
    unpack(two_days)
    sort_album()
    write_file("a/a.jpg", "a")
    remove_file("a/2021-06-01 picnic/a.jpg")
    expect run_command("a") == CommandResult {}
  })
}

test "a picture that went to the top and on to a folder isn't added again" with scenarios {
  with_tool(() => {
    unpack(two_days)
    sort_album()
    move("2021-06-01 picnic/a.jpg", "a.jpg")
    sort_album()
    move("a.jpg", "Best/a.jpg")
    unpack(two_days)
    sort_album()
    expect pictures() == two_days_sorted[1..] + ["Best/a.jpg"]
  })
}

test "a picture that was removed from the top and came back isn't added again" with scenarios {
  with_tool(() => {
    unpack(two_days)
    sort_album()
    move("2021-06-01 picnic/a.jpg", "a.jpg")
    sort_album()
    move("a.jpg", ".trash/a.jpg")
    unpack(["1 10:00 Mum: [a~2.jpg]"])
    sort_album()
    unpack(two_days)
    sort_album()
    expect pictures() == two_days_sorted[1..] + ["Removed before/a~2.jpg"]
  })
}

test "a second copy that a file manager numbered is set aside too" with scenarios {
  with_tool(() => {
    unpack(two_days)
    write_file("a/a (1).jpg", "a")
    sort_album()
    expect pictures() == two_days_sorted
  })
}

test "an export that can't be read isn't reported as missing" with scenarios {
  with_tool(() => {
    unpack(two_days)
    main_host().run_function(() => file_details.chmod("a/chat.txt", 0))
    expect run_command("a")
      == CommandResult { exit_code: 2, stderr: "occasions: \"a/chat.txt\": access is denied\n" }
  })
}

test "a picture that can't be read for a while isn't added again" with scenarios {
  with_tool(() => {
    unpack(two_days)
    sort_album()
    (place, private) = each(("Best/a.jpg", "Best"), ("a.jpg", "a.jpg"))
    move("2021-06-01 picnic/a.jpg", place)
    sort_album()
    while_private(private, () => {
      unpack(["1 10:00 Mum: [a~2.jpg]"])
      for _ in 0..2 { expect run_command("a").exit_code == 1 }
    })

    sort_album()
    expect pictures() == two_days_sorted[1..] + [Text(place)]
  })
}

test "a person's edit at the top stays there when they send it to the chat" with scenarios {
  with_tool(() => {
    unpack(two_days)
    sort_album()
    move("2021-06-01 picnic/a.jpg", "a.jpg")
    sort_album()
    write_file("a/a.jpg", "rotated")
    unpack(["1 10:40 Ana: [rotated.jpg]"])
    sort_album()
    expect pictures().has("a.jpg") and pictures().has("2021-06-01 picnic/rotated.jpg")
  })
}

test "copies that are hard links to one file are set aside" with scenarios {
  with_tool(() => {
    unpack(roses)
    remove_file("a/g~2.jpg")
    main_host().run_function(() => file_details.make_hard_link("a/g.jpg", "a/g~2.jpg"))
    sort_album()
    expect pictures() == ["Greetings/g.jpg"]
  })
}

test "a removed picture that couldn't be moved at first is moved by the next run" with scenarios {
  with_tool(() => {
    unpack(two_days)
    sort_album()
    move("2021-06-05 concert/c.jpg", ".trash/c.jpg")
    write_file("a/Removed before", "in the way")
    unpack(two_days[2..])
    expect run_command("a").exit_code == 1
    remove_file("a/Removed before")
    sort_album()
    expect pictures() == two_days_sorted[..2] + ["Removed before/c.jpg"]
  })
}

test "an export's copy is set aside even if it already has its message's time" with scenarios {
  with_tool(() => {
    unpack(two_days)
    sort_album()
    unpack(two_days + ["9 10:00 Cy: hello"], with_times: true)
    sort_album()
    expect pictures() == two_days_sorted
  })
}

test "a picture that's taken to the top stays there, though it has a copy in a folder"
    with scenarios {
  with_tool(() => {
    unpack(two_days)
    sort_album()
    write_file("a/Best/a.jpg", "a")
    sort_album()
    move("2021-06-01 picnic/a.jpg", "a.jpg")
    sort_album()
    unpack(two_days)
    sort_album()
    expect pictures().has("a.jpg")
  })
}

test "an export that doesn't have a picture isn't taken to have brought it back" with scenarios {
  with_tool(() => {
    unpack(two_days)
    sort_album()
    write_file("a/a.jpg", "a")
    remove_file("a/2021-06-01 picnic/a.jpg")
    unpack(["9 10:00 Cy: hello"])
    expect run_command("a") == CommandResult {}
  })
}

test "a new picture where a person had put another stays, until a person moves it" with scenarios {
  with_tool(() => {
    unpack(["1 10:00 Ana: [a.jpg] | picnic"])
    sort_album()
    move("2021-06-01 picnic/a.jpg", "a.jpg")
    sort_album()
    move("a.jpg", ".trash/a.jpg")
    unpack(["1 10:00 Mum: [a~2.jpg] | picnic", "5 18:00 Ben: [a.jpg] | concert"])
    write_file("a/a.jpg", "concert")
    sort_album()
    for _ in 0..2 {
      sort_album()
      expect pictures() == ["Removed before/a~2.jpg", "a.jpg"]
    }

    // Neither a run that can't read it nor an edit ends that.
    while_private("a.jpg", () => expect run_command("a").exit_code == 1)
    write_file("a/a.jpg", "concert, cropped")
    sort_album()
    expect pictures() == ["Removed before/a~2.jpg", "a.jpg"]

    // Once it's gone, the path is like any other.
    move("a.jpg", "Best/gig.jpg")
    sort_album()
    unpack(["9 12:00 Cy: [a.jpg] | zoo"])
    write_file("a/a.jpg", "zoo")
    expect run_command("a") == CommandResult { stdout: "a.jpg -> 2021-06-09 zoo/a.jpg\n" }
  })
}
