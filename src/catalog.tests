import system { FileTime }

test "a picture that came back after it was removed is in no folder of the family's" {
  stat = io.Stat {
    kind: :file,
    size: 1,
    modified: FileTime.of(Moment.from_ms(0)),
    device: 1,
    inode: 1,
  }

  file = File { digest: [0; 32], stat }
  var catalog = Catalog { pictures: Map.of_pairs([(file.digest, Picture.placed("a.jpg"))]) }
  catalog.record_move(file, "a.jpg", "Removed before/a.jpg")
  expect catalog.folder_of(file.digest) is none
  catalog.record_move(file, "Removed before/a.jpg", "Park/a.jpg")
  expect catalog.folder_of(file.digest) == "Park"
}
