// An occasion's new pictures follow it when the family renames, moves or merges its folder.
import file_details
import server/scenarios { CommandResult, main_host, remove_file, run_command, write_file }
import ./family { move, pictures, sort_album, unpack, while_private, with_tool }
import ./samples { late_reply, two_days }

test "an occasion goes on in its folder after that's renamed, moved or merged" with scenarios {
  with_tool(() => {
    unpack(two_days)
    sort_album()
    folder = each("Gig", "2021/June/Gig", "2021-06-01 picnic")
    move("2021-06-05 concert/c.jpg", "{folder}/c.jpg")
    unpack(["5 19:00 Cy: [d.jpg]"])
    expect run_command("a").stdout.starts_with("d.jpg -> {folder}/d.jpg\n")
  })
}

test "a rename is followed even if the pictures also have copies elsewhere" with scenarios {
  with_tool(() => {
    unpack(two_days)
    sort_album()
    write_file("a/Best/c.jpg", "c")
    sort_album()
    move("2021-06-05 concert", "Gig")
    unpack(["5 19:00 Cy: [d.jpg]"])
    sort_album()
    expect pictures().has("Gig/d.jpg") and pictures().has("Best/c.jpg")
  })
}

test "an occasion doesn't follow its pictures into a subfolder, or into the greetings"
    with scenarios {
  with_tool(() => {
    unpack(two_days)
    sort_album()
    move("2021-06-01 picnic/a.jpg", each("2021-06-01 picnic/Lake/a.jpg", "Greetings/a.jpg"))
    remove_file("a/2021-06-01 picnic/b.jpg")
    unpack(["1 10:40 Cy: [d.jpg]"])
    expect run_command("a") == CommandResult { stdout: "d.jpg -> 2021-06-01 picnic/d.jpg\n" }
  })
}

test "an occasion whose folder can't be read isn't taken to have moved" with scenarios {
  with_tool(() => {
    unpack(two_days)
    sort_album()
    move("2021-06-01 picnic/b.jpg", "Best/b.jpg")
    unpack(late_reply)
    while_private("2021-06-01 picnic", () => expect run_command("a").exit_code == 1)
    sort_album()
    expect pictures().has("2021-06-01 picnic/late.jpg")
  })
}

test "a late reply finds its occasion after the family's changes" with scenarios {
  with_tool(() => {
    unpack(two_days)
    sort_album()
    (from, to, folder) = each(
      ("2021-06-01 picnic", "2021/Park", "2021/Park"),
      ("2021-06-01 picnic/a.jpg", "2021-06-05 concert/a.jpg", "2021-06-05 concert"),
      ("2021-06-01 picnic/a.jpg", "Best/a.jpg", "2021-06-01 picnic"),
      ("2021-06-01 picnic/a.jpg", ".trash/a.jpg", "2021-06-01 picnic"),
    )
    move(from, to)
    unpack(late_reply)
    expect run_command("a") == CommandResult { stdout: "late.jpg -> {folder}/late.jpg\n" }
  })
}

test "a reply follows a picture that was moved into a renamed occasion" with scenarios {
  with_tool(() => {
    unpack(two_days + ["1 10:40 Cy: [d.jpg]", "5 18:05 Ben: [e.jpg]"])
    sort_album()
    move("2021-06-05 concert", "Gig")
    move("2021-06-01 picnic/a.jpg", "Gig/a.jpg")
    unpack(late_reply)
    expect run_command("a") == CommandResult { stdout: "late.jpg -> Gig/late.jpg\n" }
  })
}

test "a link that's left in place of a renamed folder doesn't stop later runs" with scenarios {
  with_tool(() => {
    unpack(two_days)
    sort_album()
    move("2021-06-01 picnic", "Park")
    main_host().run_function(() => file_details.make_symlink("Park", "a/2021-06-01 picnic"))
    unpack(late_reply)
    expect run_command("a") == CommandResult { stdout: "late.jpg -> Park/late.jpg\n" }
  })
}

test "a renamed `Removed before` counts as a folder of the family's" with scenarios {
  with_tool(() => {
    unpack(two_days)
    sort_album()
    move("2021-06-05 concert/c.jpg", ".trash/c.jpg")  // So the export can't reuse its inode.
    unpack(two_days[2..])
    sort_album()
    move("Removed before", "Rescued")
    unpack(["5 18:05 Cy: [d.jpg]"])
    expect run_command("a") == CommandResult { stdout: "d.jpg -> Rescued/d.jpg\n" }
  })
}
