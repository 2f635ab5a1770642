// File names, and paths below the album's folder.
import time
import unicode

pub const own_folder = ".occasions"
pub const copies_folder = ".occasions/copies"
pub const removed_folder = "Removed before"

const max_name_bytes = 255

const picture_extensions: List<Text> = [
  "jpg", "jpeg", "png", "gif", "webp", "heic", "heif", "avif", "bmp", "tif", "tiff",
]

fn extension(name: Str) -> Text { (name.cut_last('.').1 else "").lower_ascii() }

pub fn is_picture(name: Str) -> Bool { picture_extensions.has(extension(name)) }

expect is_picture("a.b.JPG") and not is_picture("jpg") and not is_picture("a.jpg.txt")

pub fn is_text(name: Str) -> Bool { extension(name) == "txt" }

pub fn month_folder(day: time.Date) -> Text { "{day.year_month()} everyday" }

pub fn is_month_folder(folder: Str) -> Bool {
  folder.strip_suffix(" everyday") is some(month) and time.Date.parse("{month}-01") is not none
}

expect is_month_folder("2021-06 everyday") and not is_month_folder("2021-06-19 everyday")

pub fn is_at_top(path: Str) -> Bool { not path.has('/') }

// Returns "" for a path at the top.
pub fn folder_of(path: Str) -> Str {
  (folder, name) = path.cut_last('/')
  if name is none { "" } else { folder }
}

pub fn file_name(path: Str) -> Str {
  claim is_at_top(result)

  path.cut_last('/').1 else path
}

// Returns these paths and all the folders above them, once each.
pub fn with_folders(paths: [Text]) -> List<Text> {
  var all = Set.of(paths)
  for path in paths {
    var above = path[..]
    while not above.is_empty() {
      above = folder_of(above)
      all.add(above)
    }
  }

  all.keys()
}

expect with_folders(["a/b/c", "a/d"]) == ["a/b/c", "a/d", "a/b", "a", ""]

// Whether the path is one of these, or is below one.
pub fn is_within(path: Str, places: Set<Text>) -> Bool {
  not places.is_empty() and with_folders([path]).any(above => places.has(above))
}

expect is_within("a/b/c", Set.of(["a"])) and not is_within("ab/c", Set.of(["a", "ab/c/d"]))

pub fn is_hidden(path: Str) -> Bool { path.starts_with(".") or path.contains("/.") }

// Returns "a.jpg" for "a (2).jpg", which is what a file manager calls a second file of that name.
pub fn without_number(name: Str) -> Text? {
  (stem, some(suffix)) = name.cut_last('.') else return none
  (original, some(number)) = (try stem.strip_suffix(")")).cut_last('(') else return none
  if number.parse_digits(10) is none { none } else { "{original.trim_end()}.{suffix}" }
}

expect without_number("a (b) (12).jpg") == "a (b).jpg" and without_number("a (b).jpg") is none

// Whether the name has a real date from 2000 to 2099 in it, written as 20210619 or 2021-06-19.
pub fn holds_date(name: [u8]) -> Bool {
  for at in 0..name.size {
    if begins_with_date(name[at..], "") or begins_with_date(name[at..], "-") { return true }
  }

  false
}

fn begins_with_date(text: [u8], separator: Str) -> Bool {
  (year, after_year) = two_digits(text, after: "20") else return false
  (month, after_month) = two_digits(after_year, after: separator) else return false
  (day, _) = two_digits(after_month, after: separator) else return false
  time.Date.of(2000 + year, month, day) is not none
}

// Returns the number that follows this prefix, and the rest of the text.
fn two_digits(text: [u8], after: Str) -> (Int, [u8])? {
  rest = try text.strip_prefix(after)
  (try (try rest.slice(0, 2)).parse_digits(10), rest[2..])
}

test holds_date {
  "IMG-20210619-WA0001.jpg"       => true
  "PHOTO-2021-06-19-14-07-00.jpg" => true
  "IMG20210619140700.jpg"         => true
  "été 20000229"                  => true
  "2099-12-31.jpg"                => true
  "IMG_0001.jpg"                  => false
  "19991231.jpg"                  => false
  "21000101.jpg"                  => false
  "20210229.jpg"                  => false
  "2021-13-01.jpg"                => false
  "20210600.jpg"                  => false
  "2021-0619.jpg"                 => false
  "2021_06_19.jpg"                => false
  "2021-6-19.jpg"                 => false
  "2021+619.jpg"                  => false
  "2021061"                       => false
}

// Phones add a byte-order mark, direction marks and special spaces around dates and attachments.
// Exports are read without them, so a file's name has to lose them too before it's looked up.
pub fn without_invisible_marks(text: Str) -> Text {
  if text.is_ascii() { return text }
  text
    .replace("\u{feff}", "")
    .replace("\u{200e}", "")
    .replace("\u{200f}", "")
    .replace("\u{202f}", " ")
    .replace("\u{a0}", " ")
}

// Whether a file's name is one of these attachments', with or without a number.
pub fn is_among(name: Str, attachments: Set<Text>) -> Bool {
  if attachments.has(name) { return true }
  plain = without_invisible_marks(name)
  attachments.has(plain) or (without_number(plain) is some(original) and attachments.has(original))
}

// The paths that are in use. Case is ignored, since the album may be on a disk that ignores it.
pub type Taken { paths: Set<Text> = Set() }

pub fn Taken.new() -> Taken { Taken {} }

pub fn Taken.add(edit self, path: Str) { @paths.add(unicode.lower(path)) }

// Returns an unused path for a file in `folder`, such as "a.jpg" or "a (2).jpg", and takes it.
pub fn Taken.new_file(edit self, folder: Str, name: Str) -> Text {
  claim not is_at_top(result)
  claim if is_at_top(name) { folder_of(result) == folder }

  (stem, suffix) = name.cut_last('.')
  @first_free("{folder}/", stem, if suffix is some(text) { ".{text}" } else { "" })
}

// The same, but `planned` is used if it's in that folder and still free.
pub fn Taken.planned_file(edit self, folder: Str, name: Str, planned: Text?) -> Text {
  claim not is_at_top(result)
  claim if is_at_top(name) { folder_of(result) == folder }

  if planned is some(path)
      and not is_at_top(path)
      and folder_of(path) == folder
      and not @paths.has(unicode.lower(path)) {
    @add(path)
    return path
  }

  @new_file(folder, name)
}

pub fn Taken.new_folder(edit self, name: Str) -> Text { @first_free("", name, "") }

fn Taken.first_free(edit self, prefix: Str, stem: Str, suffix: Str) -> Text {
  claim result.starts_with(prefix)
  claim if not stem.has('/') and not suffix.has('/') {
    every at in prefix.size..result.size { result[at] != '/' }
  }

  var path = "{prefix}{stem}{suffix}", number = 1
  while @paths.has(unicode.lower(path)) {
    number += 1
    ending = " ({number}){suffix}"
    path = "{prefix}{stem.first_bytes(max_name_bytes - ending.size)}{ending}"
  }

  @add(path)
  path
}

test "a name that's taken gets a number" {
  var taken = Taken {}
  taken.add("x/A.JPG")
  expect taken.new_file("x", "a.jpg") == "x/a (2).jpg"
  expect taken.new_file("x", "a.jpg") == "x/a (3).jpg"
  expect taken.new_file("y", "a.jpg") == "y/a.jpg"
  longest = "{"n".repeat(251)}.jpg"
  expect taken.new_file("y", longest) == "y/{longest}"
  expect taken.new_file("y", longest) == "y/{"n".repeat(247)} (2).jpg"
}
