// File names, and paths below the album's folder.

const picture_extensions: List<Text> = [
  "jpg", "jpeg", "png", "gif", "webp", "heic", "heif", "avif", "bmp", "tif", "tiff",
]

fn extension(name: Str) -> Text { (name.cut_last('.').1 else "").lower_ascii() }

pub fn is_picture(name: Str) -> Bool { picture_extensions.has(extension(name)) }

expect is_picture("a.b.JPG") and not is_picture("jpg") and not is_picture("a.jpg.txt")
