import file_details
import io
import server/scenarios { main_host, remove_file, write_file }
import ./album { Album }
import ./family { in_album, move, sort_album, unpack, while_private, with_tool }
import ./sightings

const picnic = "2021-06-01 picnic"
const concert = "2021-06-05 concert"

fn sort_two_days() {
  unpack([
    "1 10:00 Ana: [a.jpg] | picnic",
    "1 10:30 Ben: [b.jpg]",
    "5 18:00 Ben: [c.jpg] | concert",
  ])
  sort_album()
}

// `is_old` leaves out of the catalog what an earlier version didn't save.
fn open_now(is_old: Bool = false) -> List<Text> {
  main_host().run_function(() => {
    var album = Album.open("a")
    var catalog = album.load()
    if is_old {
      catalog = Catalog { ..catalog, made_folders: Set(), lists_made_folders: false }
    }

    survey = album.survey(catalog.files)
    update_made_folders(edit catalog)
    _ = sightings.update(edit catalog, survey, just_shown: Set())
    open_folders(catalog, survey, Set()).keys().sorted()
  })
}

test "deleting pictures or taking some out doesn't make a folder the family's" with scenarios {
  with_tool(() => {
    sort_two_days()
    move("{picnic}/a.jpg", each(".trash/a.jpg", "Best/a.jpg", "a.jpg"))
    if each(false, true) { sort_album() }
    expect open_now(is_old: each(false, true)) == [picnic, concert]
  })
}

type Addition = note | hidden | empty | folder | link | duplicate | edited | renamed | moved_in

test "anything that's added or renamed makes a folder the family's, for as long as it's there"
    with scenarios {
  with_tool(() => {
    sort_two_days()
    addition = each(Addition.all)
    path = match addition {
      :note => "{picnic}/notes.txt"
      :hidden => "{picnic}/.notes"
      :edited => "{picnic}/b.jpg"
      else => "{picnic}/x.jpg"
    }

    match addition {
      :note | :hidden | :edited => write_file("a/{path}", "theirs")
      :empty => write_file("a/{path}", "")
      :duplicate => write_file("a/{path}", "a")
      :folder => main_host().run_function(() => io.make_folders(in_album(path)))
      :link => main_host().run_function(() => file_details.make_symlink("a.jpg", in_album(path)))
      :renamed => move("{picnic}/a.jpg", path)
      :moved_in => move("{concert}/c.jpg", path)
    }

    sort_album()
    expect not open_now().has(picnic)
    main_host().run_function(() => io.remove(in_album(path)))
    expect open_now().has(picnic)
  })
}

test "a renamed folder is still the family's when it only has what the program sorted there"
    with scenarios {
  with_tool(() => {
    sort_two_days()
    folder = each("Gig", "2021-06-05 gig", "2021/{concert}")
    move(concert, folder)
    unpack(["5 19:00 Cy: [d.jpg]"])
    sort_album()
    remove_file("a/{folder}/c.jpg")
    expect open_now(is_old: each(false, true)) == [picnic]
  })
}

test "a folder that the family makes is theirs, though the program once had one of that name"
    with scenarios {
  with_tool(() => {
    sort_two_days()
    for (from, to) in [(concert, "Gig"), ("Gig", concert)] {
      move(from, to)
      sort_album()
    }

    unpack(["5 19:00 Cy: [d.jpg]"])
    sort_album()
    move("{concert}/c.jpg", "Best/c.jpg")
    expect open_now() == [picnic]
  })
}

test "a folder that can't all be read isn't open" with scenarios {
  with_tool(() => {
    sort_two_days()
    write_file("a/{picnic}/a.jpg", "a")  // So it has to be read again.
    while_private(each(picnic, "{picnic}/a.jpg"), () => expect open_now() == [concert])
  })
}
