// A picture that the family removed goes to `Removed before` if an export brings it back.
import server/scenarios { remove_file, run_command, write_file }
import ./family { move, pictures, sort_album, unpack, with_tool }
import ./samples { two_days, two_days_sorted }

test "a picture that the family removed isn't put back in its occasion" with scenarios {
  with_tool(() => {
    unpack(two_days)
    sort_album()
    remove_file("a/2021-06-05 concert/c.jpg")
    if each(true, false) { sort_album() }
    unpack(two_days + ["6 10:00 Cy: [c~2.jpg]"])
    sort_album()
    unpack(two_days + ["5 18:05 Cy: [d.jpg]"])
    sort_album()
    expect pictures() == two_days_sorted[..2] + ["2021-06-05 concert/d.jpg", "Removed before/c.jpg"]
  })
}

test "a picture that was removed from the top and came back isn't added again" with scenarios {
  with_tool(() => {
    unpack(two_days)
    sort_album()
    move("2021-06-01 picnic/a.jpg", "a.jpg")
    sort_album()
    move("a.jpg", ".trash/a.jpg")
    unpack(["1 10:00 Mum: [a~2.jpg]"])
    sort_album()
    unpack(two_days)
    sort_album()
    expect pictures() == two_days_sorted[1..] + ["Removed before/a~2.jpg"]
  })
}

test "a removed picture that couldn't be moved at first is moved by the next run" with scenarios {
  with_tool(() => {
    unpack(two_days)
    sort_album()
    move("2021-06-05 concert/c.jpg", ".trash/c.jpg")
    write_file("a/Removed before", "in the way")
    unpack(two_days[2..])
    expect run_command("a").exit_code == 1
    remove_file("a/Removed before")
    sort_album()
    expect pictures() == two_days_sorted[..2] + ["Removed before/c.jpg"]
  })
}
