import io
import system { FileTime }
import ./samples { contents_of, digest }

fn files_at(paths: [Text]) -> Map<Text, File> {
  Map.of(paths, path => {
    contents = contents_of(names.file_name(path))
    modified = FileTime.of(Moment.epoch())
    stat = io.Stat { kind: :file, size: contents.size, modified, device: 1, inode: 1 }
    (path, File { digest: digest(contents), stat })
  })
}

test "a copy is extra if a picture that's in sight has its bytes" {
  copies: List<Text> = ["lake.jpg", "lake~2.jpg", "up.jpg", "gone.jpg", "gone~2.jpg", "shy.jpg"]
  chosen = choose(
    files_at(copies.map(name => "{names.copies_folder}/{name}")),
    files_at(["Best/lake~mine.jpg", "up.jpg", ".trash/shy.jpg"]),
  )
  expect chosen.extras.map(extra => extra.original_path)
    == ["Best/lake~mine.jpg", "Best/lake~mine.jpg", "up.jpg"]
  expect chosen.bytes() == 10
  expect chosen.kept == copies[3..].map(name => "{names.copies_folder}/{name}")
}

test "no file is its own original, and none outside the copies' folder is extra" {
  files = files_at([each(".occasions/copies/a.jpg", "Best/a.jpg", "a.jpg")])
  expect choose(files, files) == Clearing { kept: files.keys() }
}
