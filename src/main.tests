// These tests run the real main on a simulated machine.
import file_details
import server/scenarios { CommandResult, main_host, remove_file, run_command, write_file }
import ./family {
  in_album, move, pictures, sort_album, time_of, unpack, unpack_dated, while_private, with_tool,
}
import ./samples { dated_a, dated_b, export_of, late_reply, two_days, two_days_sorted }

test "each picture moves to its occasion's folder, and a second run does nothing" with scenarios {
  with_tool(() => {
    unpack(two_days)
    expect run_command("a") == CommandResult {
      stdout: """
        a.jpg -> 2021-06-01 picnic/a.jpg
        b.jpg -> 2021-06-01 picnic/b.jpg
        c.jpg -> 2021-06-05 concert/c.jpg

        """,
    }

    expect pictures() == two_days_sorted
    expect run_command("a") == CommandResult {}
  })
}

test "a dry run prints the same moves, and changes nothing" with scenarios {
  with_tool(() => {
    unpack(two_days)
    before = main_host().edit_disk(disk => disk.files)
    preview = run_command("a --dry-run")
    expect main_host().edit_disk(disk => disk.files) == before
    expect run_command("a") == preview
  })
}

test "a later export extends an occasion at either end, and doesn't rename it" with scenarios {
  with_tool(() => {
    unpack(two_days)
    sort_album()
    unpack(["4 23:00 Cy: [z.jpg]", "5 16:00 Ana: [d.jpg] | queue", "5 20:00 Cy: [e.jpg] | encore"])
    sort_album()
    expect pictures().filter(path => not two_days_sorted.has(path))
      == ["2021-06-04 from Cy/z.jpg", "2021-06-05 concert/d.jpg", "2021-06-05 concert/e.jpg"]
  })
}

test "pictures that bridge two occasions go to the nearer, and don't merge them" with scenarios {
  with_tool(() => {
    unpack(["1 10:00 Ana: [a.jpg] | picnic", "1 16:00 Ben: [b.jpg] | concert"])
    sort_album()
    unpack(["1 12:00 Cy: [c.jpg]", "1 14:00 Cy: [d.jpg]"])
    sort_album()
    expect pictures() == [
      "2021-06-01 concert/b.jpg",
      "2021-06-01 concert/d.jpg",
      "2021-06-01 picnic/a.jpg",
      "2021-06-01 picnic/c.jpg",
    ]
  })
}

test "a name that's in use isn't used again" with scenarios {
  with_tool(() => {
    unpack(["1 10:00 Ana: [a.jpg] | picnic", "1 18:00 Ben: [b.jpg] | picnic"])
    sort_album()
    unpack(["1 10:05 Cy: [a.jpg]"])
    write_file("a/a.jpg", "another phone's picture")
    sort_album()
    expect pictures()
      == ["2021-06-01 picnic (2)/b.jpg", "2021-06-01 picnic/a (2).jpg", "2021-06-01 picnic/a.jpg"]
  })
}

test "a damaged catalog stops the run" with scenarios {
  with_tool(() => {
    unpack(two_days)
    write_file("a/.occasions/catalog", each("", "nonsense"))
    result = run_command("a")
    expect result.exit_code == 2 and result.stderr.contains("damaged")
    expect pictures() == ["a.jpg", "b.jpg", "c.jpg"]
  })
}

test "a folder that's missing or has no export is refused" with scenarios {
  with_tool(() => {
    expect run_command("a")
      == CommandResult { exit_code: 2, stderr: "occasions: \"a\": no such file or folder\n" }
    write_file("a/shopping.txt", "milk")
    result = run_command("a")
    expect result.exit_code == 2 and result.stderr.contains("no chat export")
  })
}

test "dates that could be read either way need --dates" with scenarios {
  with_tool(() => {
    write_file("a/chat.txt", "3/4/21, 10:00 - Ana: a.jpg (file attached)")
    write_file("a/a.jpg", "a")
    result = run_command("a")
    expect result.exit_code == 2 and result.stderr.contains("--dates")
    expect run_command("a --dates month-first").stdout.contains("2021-03-04 from Ana/a.jpg")
  })
}

test "a picture that can't be read is reported, and the rest are sorted" with scenarios {
  with_tool(() => {
    unpack(two_days)
    main_host().run_function(() => file_details.chmod("a/b.jpg", 0))
    result = run_command("a")
    expect result.exit_code == 1 and result.stderr.contains("b.jpg")
    expect result.stdout.contains("concert/c.jpg") and not result.stdout.contains("b.jpg")
  })
}

test "a picture gets the time of its first message, in the local time zone" with scenarios {
  with_tool(() => {
    unpack(["1 10:00 Ana: [a.jpg] | picnic", "3 12:00 Ben: [a.jpg]"])
    expect run_command("TZ=EST5EDT,M3.2.0,M11.1.0 a").exit_code == 0
    expect time_of("2021-06-01 picnic/a.jpg") == "2021-06-01T14:00:00.000Z"
  })
}

test "a time that the clocks skipped or repeated is still set" with scenarios {
  with_tool(() => {
    unpack(["2021-03-14 02:30 Ana: [a.jpg]", "2021-11-07 01:30 Ana: [b.jpg]"])
    expect run_command("TZ=EST5EDT,M3.2.0,M11.1.0 a").exit_code == 0
    expect time_of("2021-03-14 from Ana/a.jpg") == "2021-03-14T07:30:00.000Z"
    expect time_of("2021-11-07 from Ana/b.jpg") == "2021-11-07T05:30:00.000Z"
  })
}

test "an older export corrects a picture's time, and doesn't move it" with scenarios {
  with_tool(() => {
    unpack(["9 10:00 Ana: [{dated_a}] | picnic"])
    sort_album()
    write_file("a/older.txt", export_of(["2 08:15 Ben: [{dated_a}]"]))
    sort_album()
    expect time_of("2021-06-09 picnic/{dated_a}") == "2021-06-02T08:15:00.000Z"
  })
}

test "a picture that a person has moved or renamed stays there" with scenarios {
  with_tool(() => {
    unpack(two_days)
    sort_album()
    place = each(
      "a.jpg",
      "mine.jpg",
      "Best/a.jpg",
      "2021-06-01 picnic/us.jpg",
      "2021-06-05 concert/a.jpg",
    )
    move("2021-06-01 picnic/a.jpg", place)
    unpack(["1 10:40 Cy: [d.jpg]"])
    sort_album()
    sort_album()
    expect pictures() == (two_days_sorted[1..] + [Text(place), "2021-06-01 picnic/d.jpg"]).sorted()
  })
}

test "a picture that a person has taken to the top stays there when it's edited" with scenarios {
  with_tool(() => {
    unpack(two_days)
    sort_album()
    move("2021-06-01 picnic/a.jpg", "a.jpg")
    if each(true, false) { sort_album() }
    write_file("a/a.jpg", "rotated")
    sort_album()
    expect pictures().has("a.jpg")
  })
}

test "an occasion goes on in its folder after that's renamed, moved or merged" with scenarios {
  with_tool(() => {
    unpack(two_days)
    sort_album()
    folder = each("Gig", "2021/June/Gig", "2021-06-01 picnic")
    move("2021-06-05 concert/c.jpg", "{folder}/c.jpg")
    unpack(["5 19:00 Cy: [d.jpg]"])
    expect run_command("a").stdout.starts_with("d.jpg -> {folder}/d.jpg\n")
  })
}

test "a rename is followed even if the pictures also have copies elsewhere" with scenarios {
  with_tool(() => {
    unpack(two_days)
    sort_album()
    write_file("a/Best/c.jpg", "c")
    sort_album()
    move("2021-06-05 concert", "Gig")
    unpack(["5 19:00 Cy: [d.jpg]"])
    sort_album()
    expect pictures().has("Gig/d.jpg") and pictures().has("Best/c.jpg")
  })
}

test "a folder of favorites doesn't take over the occasions that it draws on" with scenarios {
  with_tool(() => {
    unpack(two_days)
    sort_album()
    move("2021-06-05 concert/c.jpg", "Best/c.jpg")
    move("2021-06-01 picnic/b.jpg", "Best/b.jpg")
    unpack(["1 10:40 Cy: [d.jpg]"])
    sort_album()
    expect pictures().has("2021-06-01 picnic/d.jpg")
  })
}

test "what the family sorted before the first run stays, and the rest of the occasion joins it"
    with scenarios {
  with_tool(() => {
    unpack_dated(two_days + ["1 10:40 Cy: [d.jpg]"])
    move(dated_a, "Park/{dated_a}")
    move(dated_b, "Park/{dated_b}")
    sort_album()
    expect pictures()
      == ["2021-06-05 concert/c.jpg", "Park/{dated_a}", "Park/{dated_b}", "Park/d.jpg"]
    expect time_of("Park/{dated_a}") == "2021-06-01T10:00:00.000Z"
  })
}

test "an overlapping export adds each picture once, whatever it's called there" with scenarios {
  with_tool(() => {
    unpack(two_days)
    sort_album()
    unpack(["1 10:30 Benny: [b~2.jpg]", "5 18:00 Ben: [c.jpg] | concert", "5 18:05 Ben: [d.jpg]"])
    expect run_command("a") == CommandResult {
      stdout: """
        d.jpg -> 2021-06-05 concert/d.jpg
        b~2.jpg -> .occasions/copies/b~2.jpg
        c.jpg -> .occasions/copies/c.jpg
        Extra copies in .occasions/copies, which you can delete: 2 more

        """,
    }
  })
}

test "the same export can be unpacked again and again" with scenarios {
  with_tool(() => {
    for _ in 0..3 {
      unpack(two_days + ["7 09:00 Cy: [a~2.jpg]"])
      sort_album()
      expect pictures() == two_days_sorted
    }
  })
}

test "an export doesn't disturb a picture that a person has placed" with scenarios {
  with_tool(() => {
    unpack(two_days)
    sort_album()
    place = each("a.jpg", "mine.jpg", "Best/a.jpg")
    move("2021-06-01 picnic/a.jpg", place)

    if each(true, false) { sort_album() }
    unpack(two_days + ["9 10:00 Cy: hello"])
    sort_album()
    expect pictures() == two_days_sorted[1..] + [Text(place)]
    expect time_of(place) == "2021-06-01T10:00:00.000Z"
  })
}

test "a picture that the family removed isn't put back in its occasion" with scenarios {
  with_tool(() => {
    unpack(two_days)
    sort_album()
    remove_file("a/2021-06-05 concert/c.jpg")
    if each(true, false) { sort_album() }
    unpack(two_days + ["6 10:00 Cy: [c~2.jpg]"])
    sort_album()
    unpack(two_days + ["5 18:05 Cy: [d.jpg]"])
    sort_album()
    expect pictures() == two_days_sorted[..2] + ["2021-06-05 concert/d.jpg", "Removed before/c.jpg"]
  })
}

test "a renamed `Removed before` counts as a folder of the family's" with scenarios {
  with_tool(() => {
    unpack(two_days)
    sort_album()
    move("2021-06-05 concert/c.jpg", ".trash/c.jpg")  // So the export can't reuse its inode.
    unpack(two_days[2..])
    sort_album()
    move("Removed before", "Rescued")
    unpack(["5 18:05 Cy: [d.jpg]"])
    expect run_command("a") == CommandResult { stdout: "d.jpg -> Rescued/d.jpg\n" }
  })
}

test "a picture that's taken to the top by copying and deleting stays there" with scenarios {
  with_tool(() => {
    unpack(two_days)
    sort_album()
    write_file("a/a.jpg", "a")
    remove_file("a/2021-06-01 picnic/a.jpg")
    expect run_command("a") == CommandResult {}
  })
}

test "a late reply joins its occasion, in the same export or a later one" with scenarios {
  with_tool(() => {
    if each(true, false) {
      unpack(two_days + late_reply)
    } else {
      unpack(two_days)
      sort_album()
      unpack(late_reply)
    }

    sort_album()
    expect pictures() == (two_days_sorted + ["2021-06-01 picnic/late.jpg"]).sorted()
    expect time_of("2021-06-01 picnic/late.jpg") == "2023-01-20T09:00:00.000Z"
  })
}

test "a late reply finds its occasion after the family's changes" with scenarios {
  with_tool(() => {
    unpack(two_days)
    sort_album()
    (from, to, folder) = each(
      ("2021-06-01 picnic", "2021/Park", "2021/Park"),
      ("2021-06-01 picnic/a.jpg", "2021-06-05 concert/a.jpg", "2021-06-05 concert"),
      ("2021-06-01 picnic/a.jpg", "Best/a.jpg", "2021-06-01 picnic"),
      ("2021-06-01 picnic/a.jpg", ".trash/a.jpg", "2021-06-01 picnic"),
    )
    move(from, to)
    unpack(late_reply)
    expect run_command("a") == CommandResult { stdout: "late.jpg -> {folder}/late.jpg\n" }
  })
}

const roses: List<Text> = [
  "10 07:00 Gran: [g.jpg]",
  "17 07:00 Gran: [g~2.jpg]",
  "24 07:00 Cy: [g~3.jpg]",
]

const doves: List<Text> = ["25 07:00 Gran: [h.jpg] | Good morning", "26 07:00 Gran: [h.jpg]"]

test "a repeated greeting goes to the side folder once, and doesn't join two occasions"
    with scenarios {
  with_tool(() => {
    unpack(roses + ["10 05:00 Ana: [a.jpg] | sunrise", "10 09:00 Ben: [b.jpg] | market"])
    sort_album()
    expect pictures() == ["2021-06-10 market/b.jpg", "2021-06-10 sunrise/a.jpg", "Greetings/g.jpg"]
    expect time_of("Greetings/g.jpg") == "2021-06-10T07:00:00.000Z"
  })
}

test "a sorted picture that proves to be a greeting moves, and leaves no empty folder"
    with scenarios {
  with_tool(() => {
    unpack(roses[..1])
    sort_album()
    unpack(roses)
    sort_album()
    expect pictures() == ["Greetings/g.jpg"]
    expect not main_host().run_function(() => io.exists(in_album("2021-06-10 from Gran")))
    expect run_command("a") == CommandResult {}
  })
}

test "a greeting that a person has placed stays there" with scenarios {
  with_tool(() => {
    unpack(roses[..1])
    sort_album()
    (from, to, place) = each(
      ("2021-06-10 from Gran", "Roses", "Roses/g.jpg"),
      (
        "2021-06-10 from Gran/g.jpg",
        "2021-06-10 from Gran/rose.jpg",
        "2021-06-10 from Gran/rose.jpg",
      ),
    )
    move(from, to)
    unpack(roses)
    sort_album()
    expect pictures() == [place]
  })
}

test "the side folder can be renamed" with scenarios {
  with_tool(() => {
    unpack(roses)
    sort_album()
    move("Greetings", "Forwards")
    unpack(doves)
    sort_album()
    expect pictures() == ["Forwards/g.jpg", "Forwards/h.jpg"]
  })
}

test "rescuing a greeting doesn't send the next ones after it" with scenarios {
  with_tool(() => {
    unpack(two_days + roses + doves)
    sort_album()
    place = each("Best/g.jpg", "2021-06-01 picnic/g.jpg")
    move("Greetings/g.jpg", place)
    remove_file("a/Greetings/h.jpg")
    unpack(roses + ["27 07:00 Gran: [i.jpg] | Good night", "28 07:00 Gran: [i.jpg]"])
    sort_album()
    expect pictures() == (two_days_sorted + [Text(place), "Greetings/i.jpg"]).sorted()
  })
}

test "a picture at the top gets its time from an older message that calls it by that name"
    with scenarios {
  with_tool(() => {
    unpack(["9 10:00 Ana: [a.jpg] | picnic"])
    sort_album()
    move("2021-06-09 picnic/a.jpg", "a~2.jpg")
    unpack(["2 08:15 Ben: [a~2.jpg]"])
    sort_album()
    expect time_of("a~2.jpg") == "2021-06-02T08:15:00.000Z"
  })
}

test "a picture that went to the top and on to a folder isn't added again" with scenarios {
  with_tool(() => {
    unpack(two_days)
    sort_album()
    move("2021-06-01 picnic/a.jpg", "a.jpg")
    sort_album()
    move("a.jpg", "Best/a.jpg")
    unpack(two_days)
    sort_album()
    expect pictures() == two_days_sorted[1..] + ["Best/a.jpg"]
  })
}

test "a picture that was removed from the top and came back isn't added again" with scenarios {
  with_tool(() => {
    unpack(two_days)
    sort_album()
    move("2021-06-01 picnic/a.jpg", "a.jpg")
    sort_album()
    move("a.jpg", ".trash/a.jpg")
    unpack(["1 10:00 Mum: [a~2.jpg]"])
    sort_album()
    unpack(two_days)
    sort_album()
    expect pictures() == two_days_sorted[1..] + ["Removed before/a~2.jpg"]
  })
}

test "a second copy that a file manager numbered is set aside too" with scenarios {
  with_tool(() => {
    unpack(two_days)
    write_file("a/a (1).jpg", "a")
    sort_album()
    expect pictures() == two_days_sorted
  })
}

test "an export that can't be read isn't reported as missing" with scenarios {
  with_tool(() => {
    unpack(two_days)
    main_host().run_function(() => file_details.chmod("a/chat.txt", 0))
    expect run_command("a")
      == CommandResult { exit_code: 2, stderr: "occasions: \"a/chat.txt\": access is denied\n" }
  })
}

test "a picture that can't be read for a while isn't added again" with scenarios {
  with_tool(() => {
    unpack(two_days)
    sort_album()
    (place, private) = each(("Best/a.jpg", "Best"), ("a.jpg", "a.jpg"))
    move("2021-06-01 picnic/a.jpg", place)
    sort_album()
    while_private(private, () => {
      unpack(["1 10:00 Mum: [a~2.jpg]"])
      for _ in 0..2 { expect run_command("a").exit_code == 1 }
    })

    sort_album()
    expect pictures() == two_days_sorted[1..] + [Text(place)]
  })
}

test "an occasion whose folder can't be read isn't taken to have moved" with scenarios {
  with_tool(() => {
    unpack(two_days)
    sort_album()
    move("2021-06-01 picnic/b.jpg", "Best/b.jpg")
    unpack(late_reply)
    while_private("2021-06-01 picnic", () => expect run_command("a").exit_code == 1)
    sort_album()
    expect pictures().has("2021-06-01 picnic/late.jpg")
  })
}

test "a person's edit of a sorted picture stays, though the original proves to be a greeting"
    with scenarios {
  with_tool(() => {
    unpack(roses[..1])
    sort_album()
    write_file("a/2021-06-10 from Gran/g.jpg", "cropped")
    unpack(roses)
    sort_album()
    expect pictures() == ["2021-06-10 from Gran/g.jpg", "Removed before/g.jpg"]
  })
}

test "a person's edit at the top stays there when they send it to the chat" with scenarios {
  with_tool(() => {
    unpack(two_days)
    sort_album()
    move("2021-06-01 picnic/a.jpg", "a.jpg")
    sort_album()
    write_file("a/a.jpg", "rotated")
    unpack(["1 10:40 Ana: [rotated.jpg]"])
    sort_album()
    expect pictures().has("a.jpg") and pictures().has("2021-06-01 picnic/rotated.jpg")
  })
}

test "a deleted occasion's name isn't given to another" with scenarios {
  with_tool(() => {
    unpack(two_days)
    sort_album()
    move("2021-06-01 picnic", ".trash/picnic")
    unpack(["1 10:40 Cy: [d.jpg]", "1 22:00 Dad: [e.jpg] | picnic"])
    sort_album()
    expect pictures()
      == ["2021-06-01 picnic (2)/e.jpg", "2021-06-01 picnic/d.jpg", "2021-06-05 concert/c.jpg"]
  })
}

test "a folder that has only half of an occasion doesn't get the rest" with scenarios {
  with_tool(() => {
    unpack_dated(two_days)
    move(dated_a, "Best/{dated_a}")
    sort_album()
    expect pictures()
      == ["2021-06-01 picnic/{dated_b}", "2021-06-05 concert/c.jpg", "Best/{dated_a}"]
  })
}

test "an occasion doesn't follow its pictures into a subfolder, or into the greetings"
    with scenarios {
  with_tool(() => {
    unpack(two_days)
    sort_album()
    move("2021-06-01 picnic/a.jpg", each("2021-06-01 picnic/Lake/a.jpg", "Greetings/a.jpg"))
    remove_file("a/2021-06-01 picnic/b.jpg")
    unpack(["1 10:40 Cy: [d.jpg]"])
    expect run_command("a") == CommandResult { stdout: "d.jpg -> 2021-06-01 picnic/d.jpg\n" }
  })
}

test "a reply follows a picture that was moved into a renamed occasion" with scenarios {
  with_tool(() => {
    unpack(two_days + ["1 10:40 Cy: [d.jpg]", "5 18:05 Ben: [e.jpg]"])
    sort_album()
    move("2021-06-05 concert", "Gig")
    move("2021-06-01 picnic/a.jpg", "Gig/a.jpg")
    unpack(late_reply)
    expect run_command("a") == CommandResult { stdout: "late.jpg -> Gig/late.jpg\n" }
  })
}

test "a greeting that's kept with an occasion draws its replies there, but no other greeting"
    with scenarios {
  with_tool(() => {
    unpack(two_days + roses[..1] + ["11 07:00 Gran: [g.jpg]", "12 07:00 Gran: [g.jpg]"])
    sort_album()
    move("Greetings/g.jpg", "2021-06-01 picnic/g.jpg")
    unpack(doves + ["28 12:00 Cy: > g.jpg | [late.jpg]"])
    expect run_command("a") == CommandResult {
      stdout: "h.jpg -> Greetings/h.jpg\nlate.jpg -> 2021-06-01 picnic/late.jpg\n",
    }
  })
}

test "another phone's export of the same message doesn't make its picture a greeting"
    with scenarios {
  with_tool(() => {
    unpack(["1 09:59 Ana: [a.jpg] | Good morning from the lake"])
    sort_album()
    unpack(["1 {each("10:00", "19:29")} Mum: [a~2.jpg] | Good morning from the lake"])
    sort_album()
    expect pictures() == ["2021-06-01 morning lake/a.jpg"]
  })
}

test "a message whose file hasn't come yet doesn't make another picture a greeting" with scenarios {
  with_tool(() => {
    name = each("a.jpg", dated_a)
    unpack(["1 10:00 Ana: [{name}] | picnic"])
    sort_album()
    write_file("a/other.txt", export_of(["9 07:00 Gran: [{name}] | Good morning"]))
    sort_album()
    expect pictures() == ["2021-06-01 picnic/{name}"]
  })
}

test "a late reply joins its occasion if only one of two exports has the quote" with scenarios {
  with_tool(() => {
    unpack(two_days + ["20 09:00 Cy: [late.jpg]", "20 09:00 Cy: [more.jpg]"])
    write_file("a/edited.txt", export_of(["20 09:00 Cy: > a.jpg | [late.jpg]"]))
    sort_album()
    expect pictures().filter(path => not two_days_sorted.has(path))
      == ["2021-06-01 picnic/late.jpg", "2021-06-01 picnic/more.jpg"]
  })
}

test "a link that's left in place of a renamed folder doesn't stop later runs" with scenarios {
  with_tool(() => {
    unpack(two_days)
    sort_album()
    move("2021-06-01 picnic", "Park")
    main_host().run_function(() => file_details.make_symlink("Park", "a/2021-06-01 picnic"))
    unpack(late_reply)
    expect run_command("a") == CommandResult { stdout: "late.jpg -> Park/late.jpg\n" }
  })
}

test "copies that are hard links to one file are set aside" with scenarios {
  with_tool(() => {
    unpack(roses)
    remove_file("a/g~2.jpg")
    main_host().run_function(() => file_details.make_hard_link("a/g.jpg", "a/g~2.jpg"))
    sort_album()
    expect pictures() == ["Greetings/g.jpg"]
  })
}

test "a removed picture that couldn't be moved at first is moved by the next run" with scenarios {
  with_tool(() => {
    unpack(two_days)
    sort_album()
    move("2021-06-05 concert/c.jpg", ".trash/c.jpg")
    write_file("a/Removed before", "in the way")
    unpack(two_days[2..])
    expect run_command("a").exit_code == 1
    remove_file("a/Removed before")
    sort_album()
    expect pictures() == two_days_sorted[..2] + ["Removed before/c.jpg"]
  })
}

test "an export's copy is set aside even if it already has its message's time" with scenarios {
  with_tool(() => {
    unpack(two_days)
    sort_album()
    unpack(two_days + ["9 10:00 Cy: hello"], with_times: true)
    sort_album()
    expect pictures() == two_days_sorted
  })
}

test "a picture that's taken to the top stays there, though it has a copy in a folder"
    with scenarios {
  with_tool(() => {
    unpack(two_days)
    sort_album()
    write_file("a/Best/a.jpg", "a")
    sort_album()
    move("2021-06-01 picnic/a.jpg", "a.jpg")
    sort_album()
    unpack(two_days)
    sort_album()
    expect pictures().has("a.jpg")
  })
}

test "an export that doesn't have a picture isn't taken to have brought it back" with scenarios {
  with_tool(() => {
    unpack(two_days)
    sort_album()
    write_file("a/a.jpg", "a")
    remove_file("a/2021-06-01 picnic/a.jpg")
    unpack(["9 10:00 Cy: hello"])
    expect run_command("a") == CommandResult {}
  })
}

test "moving the only greeting to the favorites doesn't make them the side folder" with scenarios {
  with_tool(() => {
    unpack(two_days + roses)
    sort_album()
    if each(true, false) {
      move("2021-06-01 picnic/a.jpg", "Best/a.jpg")
    } else {
      write_file("a/Best/scan.jpg", "not from the chat")
    }

    sort_album()
    move("Greetings/g.jpg", "Best/g.jpg")
    unpack(doves + late_reply)
    expect run_command("a") == CommandResult {
      stdout: "h.jpg -> Greetings/h.jpg\nlate.jpg -> 2021-06-01 picnic/late.jpg\n",
    }
  })
}

test "a new picture where a person had put another stays, until a person moves it" with scenarios {
  with_tool(() => {
    unpack(["1 10:00 Ana: [a.jpg] | picnic"])
    sort_album()
    move("2021-06-01 picnic/a.jpg", "a.jpg")
    sort_album()
    move("a.jpg", ".trash/a.jpg")
    unpack(["1 10:00 Mum: [a~2.jpg] | picnic", "5 18:00 Ben: [a.jpg] | concert"])
    write_file("a/a.jpg", "concert")
    sort_album()
    for _ in 0..2 {
      sort_album()
      expect pictures() == ["Removed before/a~2.jpg", "a.jpg"]
    }

    // Neither a run that can't read it nor an edit ends that.
    while_private("a.jpg", () => expect run_command("a").exit_code == 1)
    write_file("a/a.jpg", "concert, cropped")
    sort_album()
    expect pictures() == ["Removed before/a~2.jpg", "a.jpg"]

    // Once it's gone, the path is like any other.
    move("a.jpg", "Best/gig.jpg")
    sort_album()
    unpack(["9 12:00 Cy: [a.jpg] | zoo"])
    write_file("a/a.jpg", "zoo")
    expect run_command("a") == CommandResult { stdout: "a.jpg -> 2021-06-09 zoo/a.jpg\n" }
  })
}
