// A person doesn't take our lock, so they can change a file between the survey and the work.
import server/scenarios { main_host, read_file }
import ./family { pictures, time_of, unpack, with_tool }

test "a file that was replaced after the survey is neither moved nor redated" with scenarios {
  with_tool(() => {
    unpack(["1 10:00 Ana: [a.jpg]"])
    main_host().run_function(() => {
      var album = Album.open("a")
      files = album.survey(Map()).files
      io.save("a/a.jpg", "theirs")
      expect album.set_time("a.jpg", files["a.jpg"], Moment.from_ms(0)) is none
      move = Move { from: "a.jpg", to: "Park/a.jpg", reason: :home }
      expect album.move_all([move], files).is_empty()
      expect album.problems.map(problem => problem.reason) == [:changed, :changed]
    })

    expect pictures() == ["a.jpg"] and read_file("a/a.jpg") == "theirs"
    expect not time_of("a.jpg").starts_with("1970")
  })
}
