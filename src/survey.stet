// What a look through the album's folder found. Paths are relative to that folder.
import io
import ./chat { Digest }
import ./names

// A picture's file.
pub data File { digest: Digest, stat: io.Stat }

// Whether this is the `earlier` file, wherever it has been moved, and not a copy of it.
pub fn File.is_same_as(self, earlier: File?) -> Bool {
  earlier is some(was) and was.digest == @digest and was.stat.is_same_file(@stat)
}

// A text file at the top of the album, which may be an export.
pub data TextFile { name: Text, digest: Digest, text: Text }

pub data Survey {
  files: Map<Text, File> = Map(),
  texts: List<TextFile> = [],
  contents: Map<Text, List<Text>> = Map(),  // the paths of all that's directly in each subfolder
  taken: names.Taken = names.Taken(),
  skipped: Set<Text> = Set(),  // the files and folders that couldn't be read
}

// Whether a file may be at this path although `files` doesn't have it.
pub fn Survey.was_skipped(self, path: Str) -> Bool { names.is_within(path, @skipped) }

// Whether this picture has a file in some folder.
pub spec fn Survey.has_filed(self, digest: Digest) -> Bool {
  opaque

  any path, file in @files { file.digest == digest and not names.is_at_top(path) }
}
