// A picture's time is that of the first message that sent it.
import server/scenarios { run_command, write_file }
import ./family { move, sort_album, time_of, unpack, with_tool }
import ./samples { dated_a, export_of }

test "a picture gets the time of its first message, in the local time zone" with scenarios {
  with_tool(() => {
    unpack(["1 10:00 Ana: [a.jpg] | picnic", "3 12:00 Ben: [a.jpg]"])
    expect run_command("TZ=EST5EDT,M3.2.0,M11.1.0 a").exit_code == 0
    expect time_of("2021-06-01 picnic/a.jpg") == "2021-06-01T14:00:00.000Z"
  })
}

test "a time that the clocks skipped or repeated is still set" with scenarios {
  with_tool(() => {
    unpack(["2021-03-14 02:30 Ana: [a.jpg]", "2021-11-07 01:30 Ana: [b.jpg]"])
    expect run_command("TZ=EST5EDT,M3.2.0,M11.1.0 a").exit_code == 0
    expect time_of("2021-03-14 from Ana/a.jpg") == "2021-03-14T07:30:00.000Z"
    expect time_of("2021-11-07 from Ana/b.jpg") == "2021-11-07T05:30:00.000Z"
  })
}

test "an older export corrects a picture's time, and doesn't move it" with scenarios {
  with_tool(() => {
    unpack(["9 10:00 Ana: [{dated_a}] | picnic"])
    sort_album()
    write_file("a/older.txt", export_of(["2 08:15 Ben: [{dated_a}]"]))
    sort_album()
    expect time_of("2021-06-09 picnic/{dated_a}") == "2021-06-02T08:15:00.000Z"
  })
}

test "a picture at the top gets its time from an older message that calls it by that name"
    with scenarios {
  with_tool(() => {
    unpack(["9 10:00 Ana: [a.jpg] | picnic"])
    sort_album()
    move("2021-06-09 picnic/a.jpg", "a~2.jpg")
    unpack(["2 08:15 Ben: [a~2.jpg]"])
    sort_album()
    expect time_of("a~2.jpg") == "2021-06-02T08:15:00.000Z"
  })
}
