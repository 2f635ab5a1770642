import server/scenarios { run_command }
import ./family { move, pictures, sort_album, time_of, unpack, while_private, with_tool }
import ./samples { two_days, two_days_sorted }

fn files_at(paths: [Str]) -> List<Candidate> { paths.map(path => Candidate { path }) }

test "a picture that an interrupted run moved is found there, and not at a new copy" {
  var picture = Picture.arrived("a.jpg")
  picture.send_to("Park/a.jpg", open: Set(), is_gathering: false)
  expect locate(picture, files_at(["Best/a.jpg", "Park/a.jpg"])) == "Park/a.jpg"
}

test "a picture that has moved is found in a folder before it's found at the top" {
  picture = Picture.placed("Park/a.jpg")
  expect locate(picture, files_at(["Copy.jpg", "Picnic/a.jpg"])) == "Picnic/a.jpg"
}

test "a picture that a person has moved or renamed stays there" with scenarios {
  with_tool(() => {
    unpack(two_days)
    sort_album()
    place = each(
      "a.jpg",
      "mine.jpg",
      "Best/a.jpg",
      "2021-06-01 picnic/us.jpg",
      "2021-06-05 concert/a.jpg",
    )
    move("2021-06-01 picnic/a.jpg", place)
    unpack(["1 10:40 Cy: [d.jpg]"])
    sort_album()
    sort_album()
    expect pictures() == (two_days_sorted[1..] + [Text(place), "2021-06-01 picnic/d.jpg"]).sorted()
  })
}

test "an export doesn't disturb a picture that a person has placed" with scenarios {
  with_tool(() => {
    unpack(two_days)
    sort_album()
    place = each("a.jpg", "mine.jpg", "Best/a.jpg")
    move("2021-06-01 picnic/a.jpg", place)

    if each(true, false) { sort_album() }
    unpack(two_days + ["9 10:00 Cy: hello"])
    sort_album()
    expect pictures() == two_days_sorted[1..] + [Text(place)]
    expect time_of(place) == "2021-06-01T10:00:00.000Z"
  })
}

test "a picture that went to the top and on to a folder isn't added again" with scenarios {
  with_tool(() => {
    unpack(two_days)
    sort_album()
    move("2021-06-01 picnic/a.jpg", "a.jpg")
    sort_album()
    move("a.jpg", "Best/a.jpg")
    unpack(two_days)
    sort_album()
    expect pictures() == two_days_sorted[1..] + ["Best/a.jpg"]
  })
}

test "a picture that can't be read for a while isn't added again" with scenarios {
  with_tool(() => {
    unpack(two_days)
    sort_album()
    (place, private) = each(("Best/a.jpg", "Best"), ("a.jpg", "a.jpg"))
    move("2021-06-01 picnic/a.jpg", place)
    sort_album()
    while_private(private, () => {
      unpack(["1 10:00 Mum: [a~2.jpg]"])
      for _ in 0..2 { expect run_command("a").exit_code == 1 }
    })

    sort_album()
    expect pictures() == two_days_sorted[1..] + [Text(place)]
  })
}
