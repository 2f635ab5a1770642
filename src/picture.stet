// What's remembered about one picture, and whether the program may move it.
import bytes { Bytes }
import system { FileTime }
import ./names

pub type Standing =
  | waiting  // It came with an export, and hasn't been moved yet.
  | sorted   // It's where the program put it.
  | placed   // It's where a person put it.

// What a picture belongs to. That's usually the folder that it's in, but a picture that a person
// takes to a folder of their own still belongs to its occasion.
pub type Home = undecided | occasion(folder: Text) | greetings

pub fn Home.folder(self) -> Text? {
  if self is :occasion(folder) { folder } else { none }
}

// Which occasion a picture belongs to.
pub data OccasionId { folder: Text, gathered_as: Int? = none }

// The time of a picture's first message, and the file time that the disk stored for it.
pub data Dating { sent: Moment, modified: FileTime }

pub type Picture {
  pub readonly path: Text,  // where it was last seen
  pub readonly standing: Standing,
  // This is saved before the move, so that after a crash our move isn't taken for a person's.
  pub readonly moving_to: Text? = none,
  // Where a gather meant to move it. This lasts until it's moved, whatever runs come in between.
  pub readonly bound_for: Text? = none,
  pub home: Home = :undecided,
  pub dating: Dating? = none,
  pub gathered_as: Int? = none,  // tells apart the occasions that a gather has put in one folder
}
  // Once a person has placed a picture it stays theirs, and it's never on its way anywhere.
  claim every method {
    if old @standing is :placed { @standing is :placed }
  }
  claim if @standing is :placed { @moving_to is none }
  // The program only takes pictures from the top to folders.
  claim if @standing is :waiting { names.is_at_top(@path) }
  claim if @standing is :sorted { not names.is_at_top(@path) }
  claim if @moving_to is some(to) { not names.is_at_top(to) }

pub Picture is Bytes

pub fn Picture.arrived(path: Str) -> Picture {
  require names.is_at_top(path)

  Picture { path, standing: :waiting }
}

pub fn Picture.placed(path: Str) -> Picture { Picture { path, standing: :placed } }

pub fn Picture.occasion(self) -> OccasionId? {
  OccasionId { folder: try @home.folder(), gathered_as: @gathered_as }
}

pub fn Picture.join(edit self, occasion: OccasionId) {
  claim @home is :occasion(folder) and folder == occasion.folder

  @home = :occasion(occasion.folder)
  @gathered_as = occasion.gathered_as
}

// Whether the picture is at this path by our doing, or was left there by an export.
pub spec fn Picture.is_ours_at(self, path: Str) -> Bool {
  @standing is not :placed and (@path == path or @moving_to == path)
}

// Notes where the picture is now. If that isn't our doing, it's a person's.
pub fn Picture.found_at(edit self, path: Str) {
  claim @path == path
  claim if path != old @path and old @moving_to != path { @standing is :placed }

  if @standing is not :placed and @moving_to == path {
    @standing = :sorted
  } else if path != @path {
    @standing = :placed
  }

  if path != @path { @bound_for = none }
  @path = path
  @moving_to = none
}

// `open` has the folders that this run may regroup, so none unless it's a gather.
pub fn Picture.may_move(self, open: Set<Text>) -> Bool {
  @standing is :waiting
    or (@standing is :sorted and (@home is :greetings or open.has(names.folder_of(@path))))
}

pub fn Picture.send_to(edit self, path: Str, open: Set<Text>, is_gathering: Bool) {
  proved require @may_move(open) and not names.is_at_top(path)

  @moving_to = path
  if is_gathering { @bound_for = path }
}
