// Finds the file that a line of a message attaches, in either of the ways that WhatsApp writes it:
//
//     IMG-20210612-WA0001.jpg (file attached)
//     At the lake <attached: 00000012-PHOTO-2021-06-12-14-05-33.jpg>
import ./names

// What Android writes in parentheses after a file's name, in several languages.
const attached_notes: List<Text> = [
  "file attached", "Datei angehängt", "archivo adjunto", "fichier joint", "arquivo anexado",
  "ficheiro anexado", "file allegato", "bestand bijgevoegd",
]

// `caption` is the rest of what the line says. An iPhone's attachment `is_tagged`.
pub data Attachment { name: Str, caption: Str = "", is_tagged: Bool = false }

// What to look for. Other text in angle brackets can have a colon too, as a link does.
pub type Wanted = picture | file | tagged_file | anything

fn Wanted.accepts(self, found: Attachment) -> Bool {
  is_file = found.name.has('.') and not found.name.has('/')
  match self {
    :picture => names.is_picture(found.name)
    :file => is_file
    :tagged_file => is_file and found.is_tagged
    :anything => true
  }
}

pub fn find(line: Str, wanted: Wanted) -> Attachment? {
  if at_end_of(line) is some(found) and wanted.accepts(found) { return found }

  // A note such as "<This message was edited>" may follow the attachment.
  before_note = (try line.strip_suffix(">")).cut_last('<').0.trim()
  found = try at_end_of(before_note)
  if wanted.accepts(found) { found } else { none }
}

fn at_end_of(line: Str) -> Attachment? {
  if line.strip_suffix(">") is some(unclosed) {
    (caption, some(tag)) = unclosed.cut_last('<') else return none
    name = try tag.cut(':').1
    return Attachment { name: name.trim(), caption: caption.trim(), is_tagged: true }
  }

  (name, some(note)) = (try line.strip_suffix(")")).cut_last('(') else return none
  if attached_notes.has(note) { Attachment { name: name.trim() } } else { none }
}

test "a note after an attachment doesn't hide it" {
  note = each("", " <This message was edited>", " <edited: twice>")
  expect find("Lake <attached: a.jpg>{note}", :picture)?.caption == "Lake"
  expect find("a.jpg (file attached){note}", :file)?.name == "a.jpg"
  expect find("a.jpg (file attached){note}", :tagged_file) is none
}
