// A person doesn't take our lock, so they can change a file between the survey and the work.
import server/scenarios { main_host, read_file }
import ./family { pictures, sort_album, time_of, unpack, with_tool }

test "a file that was replaced after the survey is neither moved nor redated" with scenarios {
  with_tool(() => {
    unpack(["1 10:00 Ana: [a.jpg]"])
    main_host().run_function(() => {
      var album = Album.open("a")
      files = album.survey(Map()).files
      io.save("a/a.jpg", "theirs")
      expect album.set_time("a.jpg", files["a.jpg"], Moment.from_ms(0)) is none
      move = Move { from: "a.jpg", to: "Park/a.jpg", reason: :home }
      expect album.move_all([move], files).is_empty()
      expect album.problems.map(problem => problem.reason) == [:changed, :changed]
    })

    expect pictures() == ["a.jpg"] and read_file("a/a.jpg") == "theirs"
    expect not time_of("a.jpg").starts_with("1970")
  })
}

type Meddling = deletes_picture | replaces_copy | takes_copy

test "a copy isn't deleted or counted if it or its picture has changed since they were read"
    with scenarios {
  with_tool(() => {
    for _ in 0..2 {
      unpack(["1 10:00 Ana: [a.jpg] | picnic"])
      sort_album()
    }

    meddling = each(Meddling.all)
    main_host().run_function(() => {
      var album = Album.open("a")
      chosen = album.find_copies(album.load().files)
      expect chosen.extras.size == 1
      match meddling {
        :deletes_picture => io.remove("a/2021-06-01 picnic/a.jpg")
        :replaces_copy => io.save("a/.occasions/copies/a.jpg", "b")
        :takes_copy => io.rename("a/.occasions/copies/a.jpg", "a/mine.jpg")
      }

      done = album.delete_copies(chosen)
      expect done.extras.is_empty()
      is_left = meddling is not :takes_copy
      expect io.exists("a/.occasions/copies/a.jpg") == is_left
      expect done.only_copies.size + album.problems.size == if is_left { 1 } else { 0 }
    })
  })
}
