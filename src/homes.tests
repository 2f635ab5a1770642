// Which occasion and which folder a new picture goes to.
import server/scenarios { CommandResult, run_command, write_file }
import ./family { move, pictures, sort_album, time_of, unpack, unpack_dated, with_tool }
import ./samples { dated_a, dated_b, export_of, late_reply, two_days, two_days_sorted }

test "a later export extends an occasion at either end, and doesn't rename it" with scenarios {
  with_tool(() => {
    unpack(two_days)
    sort_album()
    unpack(["4 23:00 Cy: [z.jpg]", "5 16:00 Ana: [d.jpg] | queue", "5 20:00 Cy: [e.jpg] | encore"])
    sort_album()
    expect pictures().filter(path => not two_days_sorted.has(path))
      == ["2021-06-04 from Cy/z.jpg", "2021-06-05 concert/d.jpg", "2021-06-05 concert/e.jpg"]
  })
}

test "pictures that bridge two occasions go to the nearer, and don't merge them" with scenarios {
  with_tool(() => {
    unpack(["1 10:00 Ana: [a.jpg] | picnic", "1 16:00 Ben: [b.jpg] | concert"])
    sort_album()
    unpack(["1 12:00 Cy: [c.jpg]", "1 14:00 Cy: [d.jpg]"])
    sort_album()
    expect pictures() == [
      "2021-06-01 concert/b.jpg",
      "2021-06-01 concert/d.jpg",
      "2021-06-01 picnic/a.jpg",
      "2021-06-01 picnic/c.jpg",
    ]
  })
}

test "a name that's in use isn't used again" with scenarios {
  with_tool(() => {
    unpack(["1 10:00 Ana: [a.jpg] | picnic", "1 18:00 Ben: [b.jpg] | picnic"])
    sort_album()
    unpack(["1 10:05 Cy: [a.jpg]"])
    write_file("a/a.jpg", "another phone's picture")
    sort_album()
    expect pictures()
      == ["2021-06-01 picnic (2)/b.jpg", "2021-06-01 picnic/a (2).jpg", "2021-06-01 picnic/a.jpg"]
  })
}

test "a deleted occasion's name isn't given to another" with scenarios {
  with_tool(() => {
    unpack(two_days)
    sort_album()
    move("2021-06-01 picnic", ".trash/picnic")
    unpack(["1 10:40 Cy: [d.jpg]", "1 22:00 Dad: [e.jpg] | picnic"])
    sort_album()
    expect pictures()
      == ["2021-06-01 picnic (2)/e.jpg", "2021-06-01 picnic/d.jpg", "2021-06-05 concert/c.jpg"]
  })
}

test "what the family sorted before the first run stays, and the rest of the occasion joins it"
    with scenarios {
  with_tool(() => {
    unpack_dated(two_days + ["1 10:40 Cy: [d.jpg]"])
    move(dated_a, "Park/{dated_a}")
    move(dated_b, "Park/{dated_b}")
    sort_album()
    expect pictures()
      == ["2021-06-05 concert/c.jpg", "Park/{dated_a}", "Park/{dated_b}", "Park/d.jpg"]
    expect time_of("Park/{dated_a}") == "2021-06-01T10:00:00.000Z"
  })
}

test "a folder that has only half of an occasion doesn't get the rest" with scenarios {
  with_tool(() => {
    unpack_dated(two_days)
    move(dated_a, "Best/{dated_a}")
    sort_album()
    expect pictures()
      == ["2021-06-01 picnic/{dated_b}", "2021-06-05 concert/c.jpg", "Best/{dated_a}"]
  })
}

test "a late reply joins its occasion, in the same export or a later one" with scenarios {
  with_tool(() => {
    if each(true, false) {
      unpack(two_days + late_reply)
    } else {
      unpack(two_days)
      sort_album()
      unpack(late_reply)
    }

    sort_album()
    expect pictures() == (two_days_sorted + ["2021-06-01 picnic/late.jpg"]).sorted()
    expect time_of("2021-06-01 picnic/late.jpg") == "2023-01-20T09:00:00.000Z"
  })
}

test "a late reply joins its occasion if only one of two exports has the quote" with scenarios {
  with_tool(() => {
    unpack(two_days + ["20 09:00 Cy: [late.jpg]", "20 09:00 Cy: [more.jpg]"])
    write_file("a/edited.txt", export_of(["20 09:00 Cy: > a.jpg | [late.jpg]"]))
    sort_album()
    expect pictures().filter(path => not two_days_sorted.has(path))
      == ["2021-06-01 picnic/late.jpg", "2021-06-01 picnic/more.jpg"]
  })
}

test "a day's bursts get their own folders, which take other phones' pictures but no removed one"
    with scenarios {
  with_tool(() => {
    unpack([
      "19 08:00 Ana: [a.jpg] | Market",
      "19 11:00 Ben: [b.jpg]",
      "19 14:01 Cy: [c.jpg] | Market",
      "19 21:00 Ana: [d.jpg]",
      "20 00:02 Cy: [e.jpg]",
    ])
    expect run_command("a") == CommandResult {
      stdout: """
        a.jpg -> 2021-06-19 market/a.jpg
        b.jpg -> 2021-06-19 market/b.jpg
        c.jpg -> 2021-06-19 market (2)/c.jpg
        d.jpg -> 2021-06-19 market/d.jpg
        e.jpg -> 2021-06-20 from Cy/e.jpg

        """,
    }

    write_file("a/gran.txt", export_of(["19 08:30 Gran: [a.jpg]"]))
    write_file("a/a.jpg", "another phone's picture")
    expect run_command("a") == CommandResult { stdout: "a.jpg -> 2021-06-19 market/a (2).jpg\n" }

    // An edit is another picture, so the original counts as removed.
    write_file("a/e.jpg", "e")
    write_file("a/later.txt", export_of(["20 00:02 Cy: [e.jpg]", "25 10:00 Ben: hello"]))
    write_file("a/2021-06-20 from Cy/e.jpg", "e, cropped")
    expect run_command("a") == CommandResult { stdout: "e.jpg -> Removed before/e.jpg\n" }
  })
}
