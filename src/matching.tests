// Which file a message gets, when its name alone may not show that.
import server/scenarios { CommandResult, run_command, write_file }
import ./family {
  move, pictures, sort_album, time_of, unpack, unpack_dated, while_private, with_tool,
}
import ./samples { dated_a, export_of, first_name, late_reply, second_name, two_days }

test "a picture waits at the top until an export has its message" with scenarios {
  with_tool(() => {
    unpack(two_days)
    write_file("a/d.jpg", "d")
    expect run_command("a").stdout.ends_with("since no message sent them: 1\n")
    write_file("a/chat.txt", export_of(["5 19:00 Cy: [d.jpg]"]))
    expect run_command("a") == CommandResult { stdout: "d.jpg -> 2021-06-05 concert/d.jpg\n" }
  })
}

test "the message of a picture that was filed by hand doesn't take another that reuses its name"
    with scenarios {
  with_tool(() => {
    name = each("a.jpg", dated_a)
    unpack(["1 10:00 Ana: [{name}] | picnic"])
    move(name, "Park/{name}")
    sort_album()
    unpack(["9 12:00 Cy: [{name}] | zoo"])
    write_file("a/{name}", "another phone's picture")
    sort_album()
    expect pictures() == ["2021-06-09 zoo/{name}", "Park/{name}"]
    expect time_of("2021-06-09 zoo/{name}") == "2021-06-09T12:00:00.000Z"
  })
}

test "what the family sorted before the first run keeps its message when it's renamed"
    with scenarios {
  with_tool(() => {
    unpack_dated(two_days[..1])
    move(dated_a, "Park/{dated_a}")
    sort_album()
    move("Park/{dated_a}", "Park/us.jpg")
    unpack_dated(late_reply + ["2023-02-01 09:00 Ben: [a~2.jpg]"])
    sort_album()
    expect pictures() == ["Park/late.jpg", "Park/us.jpg"]
    expect time_of("Park/us.jpg") == "2021-06-01T10:00:00.000Z"
  })
}

test "unrelated files with the names of missing pictures keep their times, and draw nothing in"
    with scenarios {
  with_tool(() => {
    write_file(
      "a/chat.txt",
      """
        19/06/2021, 14:05 - Ana: IMG_0001.jpg (file attached)
        19/06/2021, 14:06 - Ana: IMG_0002.jpg (file attached)
        picnic
        19/06/2021, 14:07 - Ana: IMG_0003.jpg (file attached)
        """,
    )
    write_file("a/Scans/IMG_0001.jpg", "a scan")
    write_file("a/Scans/IMG_0003.jpg", "another scan")
    write_file("a/IMG_0002.jpg", "picnic")
    before = (time_of("Scans/IMG_0001.jpg"), time_of("Scans/IMG_0003.jpg"))
    expect run_command("a")
      == CommandResult { stdout: "IMG_0002.jpg -> 2021-06-19 picnic/IMG_0002.jpg\n" }
    expect (time_of("Scans/IMG_0001.jpg"), time_of("Scans/IMG_0003.jpg")) == before
  })
}

test "pictures that were filed by hand are recognized by names that hold a date" with scenarios {
  with_tool(() => {
    third_name = "PHOTO-2021-06-19-14-07-00.jpg"
    write_file(
      "a/chat.txt",
      """
        19/06/2021, 14:05 - Ana: {first_name} (file attached)
        19/06/2021, 14:06 - Ana: {second_name} (file attached)
        picnic
        19/06/2021, 14:07 - Ana: {third_name} (file attached)
        """,
    )
    write_file("a/Lake day/{first_name}", "one")
    write_file("a/Lake day/{third_name}", "three")
    write_file("a/{second_name}", "two")
    expect run_command("a") == CommandResult { stdout: "{second_name} -> Lake day/{second_name}\n" }
    for at, name in [first_name, second_name, third_name] {
      expect time_of("Lake day/{name}") == "2021-06-19T14:0{5 + at}:00.000Z"
    }
  })
}

test "a picture that we filed isn't matched with another message by its undated name"
    with scenarios {
  with_tool(() => {
    unpack(["9 10:00 Ana: [a.jpg] | picnic"])
    sort_album()
    place = each("2021-06-09 picnic/a.jpg", "Best/a.jpg", "Best/us.jpg", "a.jpg")
    move("2021-06-09 picnic/a.jpg", place)
    if each(true, false) { sort_album() }
    write_file("a/other.txt", export_of(["2 08:15 Ben: [a.jpg]"]))
    sort_album()
    expect time_of(place) == "2021-06-09T10:00:00.000Z"

    // Its own export brings it again, which says nothing about the other phone's message.
    unpack(["9 10:00 Ana: [a.jpg] | picnic", "9 11:00 Cy: hello"])
    for _ in 0..2 { sort_album() }
    expect pictures() == [place] and time_of(place) == "2021-06-09T10:00:00.000Z"
  })
}

test "a picture that was filed by hand with an undated name is recognized once its bytes come"
    with scenarios {
  with_tool(() => {
    unpack(two_days[..1])
    move("a.jpg", "2021-06-01/a.jpg")
    own_time = time_of("2021-06-01/a.jpg")
    sort_album()
    expect time_of("2021-06-01/a.jpg") == own_time
    unpack(each<List<Text>>(two_days[..1], two_days[..1] + ["9 12:00 Cy: hello"], [
      "9 12:00 Cy: [a.jpg]",
    ]))
    sort_album()
    expect pictures() == ["2021-06-01/a.jpg"]
    expect time_of("2021-06-01/a.jpg") == "2021-06-01T10:00:00.000Z"
  })
}

test "a scan with a missing picture's name stays as it is when a person takes it to the top"
    with scenarios {
  with_tool(() => {
    write_file("a/chat.txt", export_of(two_days[..1]))
    write_file("a/Scans/a.jpg", "a scan")
    own_time = time_of("Scans/a.jpg")
    sort_album()
    move("Scans/a.jpg", "a.jpg")
    if each(false, true) { write_file("a/chat.txt", export_of(two_days)) }
    for _ in 0..2 { sort_album() }
    expect pictures() == ["a.jpg"] and time_of("a.jpg") == own_time
  })
}

test "an export that was unpacked into a folder is sorted once it's moved to the top"
    with scenarios {
  with_tool(() => {
    unpack(two_days[..1])
    write_file("a/Inbox/later.txt", export_of(two_days[2..]))
    write_file("a/Inbox/c.jpg", "c")
    sort_album()
    for name in ["later.txt", "c.jpg"] { move("Inbox/{name}", name) }
    expect run_command("a") == CommandResult { stdout: "c.jpg -> 2021-06-05 concert/c.jpg\n" }
  })
}

test "a missing picture that comes after all is sorted, though a scan has its name" with scenarios {
  with_tool(() => {
    write_file("a/chat.txt", export_of(two_days[..1]))
    write_file("a/Scans/a.jpg", "a scan")
    sort_album()
    unpack(two_days[..1] + each<List<Text>>([], ["9 12:00 Cy: [a.jpg]"]))
    expect run_command("a") == CommandResult { stdout: "a.jpg -> 2021-06-01 picnic/a.jpg\n" }
    expect time_of("2021-06-01 picnic/a.jpg") == "2021-06-01T10:00:00.000Z"
  })
}

test "another export's picture doesn't go to a waiting message after it has failed to move"
    with scenarios {
  with_tool(() => {
    write_file("a/Scans/a.jpg", "a scan")
    write_file("a/chat.txt", export_of(["1 10:00 Ana: [a.jpg]", "9 12:00 Cy: [z.jpg] | zoo"]))
    write_file("a/z.jpg", "z")
    sort_album()
    unpack(["9 12:05 Cy: [a.jpg]"])
    while_private("2021-06-09 zoo", () => expect run_command("a").exit_code == 1)
    sort_album()
    expect time_of("2021-06-09 zoo/a.jpg") == "2021-06-09T12:05:00.000Z"
  })
}
