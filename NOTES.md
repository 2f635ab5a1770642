# Notes

## Open questions
- **Should two exports be refused if a file that may be mixed up can't be read?** They are, since
  its bytes may differ, and a wrong match would be for good.
- **Does a date count if other digits touch it?** It does, since some cameras write
  IMG20210619140700.jpg. So a long serial number can hold a date by chance.

## Rules that must always hold
1. No picture of ours is ever deleted or overwritten, even if a run is cut short.
2. A picture that one of us has moved or renamed is never moved again.
3. What was sorted earlier stays where it is when more arrives, unless it proves to be a greeting.
4. A late picture sent in reply to an occasion joins that occasion, whatever we now call its folder.
   The exceptions are a reply that's sent 5 times, which is a greeting, and one whose quote or
   original only comes after it was sorted, which stays where it is.
5. However our exports overlap, each picture is added once.
6. A picture's time is that of the first message that sent it.
7. A dry run changes nothing, and nor does a run that's refused.
8. A file that the program filed is never newly matched with a message by an undated name alone.
9. After a run that went well, running again with nothing changed moves nothing.

## Other rules
- Two files are the same picture if their bytes are the same. A recompressed one is another picture.
- Only pictures move, by their extension. Videos, links, empty files and hidden folders are left
  alone, and so is a picture at the top that no message sent.
- A message keeps the first file that it was matched with. A different file of that name stays at
  the top, unless a new message names it. That holds even if the first was cut short.
- A run is refused if two exports that are new in it give one name to messages of different minutes,
  and the top has both that name and a numbered form of it with other bytes. Two text files with the
  same bytes are one export.
- If a message's file never came, and its name holds a real date from 2000 to 2099, as 20210619 or
  2021-06-19, it's matched with the picture that had that name in another message, or else with a
  file of that name in a subfolder. That match survives a rename, and one that an earlier version
  made without a date stays. It gives way to a file of that name that arrives at the top, unless a
  new message names that file.
- With no date in the name, the message waits for a file to arrive at the top. A picture that a
  person took there, with the time that the program gave it, doesn't count. Nor does a file of that
  name that they took there from a subfolder, after a run had seen both it and the message.
- If that undated name is also another message's picture's, or a different file's in a subfolder,
  the message doesn't get a file that comes with a new export that only names it in other messages.
- A picture continues the latest burst within 3 hours of that burst's last picture. Otherwise it
  continues its sender's own last burst within 10 hours, or else starts an occasion, even by itself.
- A reply is a message with a line that begins with `>`. An export with no such lines is sorted by
  time and sender alone.
- What a sender posts within 10 minutes of a picture that's a reply is part of that reply. A late
  reply doesn't draw in the other pictures of its day.
- A quote counts if any export has it, so long as the picture hasn't been sorted yet.
- A folder is named by its first day and up to three words, with captions counting most, or else by
  its first sender. A name that's in use gets a number. Folders are never renamed or merged later,
  and a new picture that falls between two goes with the nearer.
- A message whose text begins with the invisible mark U+200E, and that attaches no file of any kind,
  is a phone's notice. Its words don't count toward a name, unless an earlier version imported it.
- A picture is a greeting once it has been sent in 3 different minutes, or 2 with a caption such as
  "good morning". It takes 5 if it first came as a reply, or along with a picture that its sender
  sent only once. Where different exports show it within 22 hours, only the one that shows it most
  often counts. Nor does a message count whose file never came, unless they all are like that.
- A sorted picture that proves to be a greeting goes to the side folder, unless a person has placed
  it. A batch that's shared again as a whole is a set of greetings after 3 sendings.
- A picture that's in a subfolder when it's first seen was placed by a person, and so were all those
  in a folder that has been renamed. If over half of a burst is in one such folder, the rest joins
  it.
- An occasion whose folder has none of its pictures left is wherever most of them are now. A picture
  that's moved into another occasion's folder belongs to that occasion, and one that's moved to a
  folder of favorites still belongs to its own. An occasion that was deleted gets its folder again
  for a new picture.
- Once `Removed before` is renamed, it counts as one of the family's folders.
- The greetings' folder counts as renamed if it's emptied and over half of it went to one place,
  where greetings are over half of the pictures, and there's no other picture of the chat.
- A file at the top that has an attachment's name, or that name with a number, is taken for an
  export's, unless it has the time or the inode that the picture had in the album. Even then it is,
  if it's new, a new export names it, and the picture is still in its place. A removed picture that
  comes back with its old time or inode, or that no new export names, stays at the top.
- So a second file of a picture, which a person puts at the top under an attachment's name, may go
  to the copies. The picture itself stays. A copy that was left for having its picture's time still
  stays if that picture's time is corrected.
- If phones' time zones disagree, a picture gets the earliest time shown, and one that's only in one
  export may miss its occasion. Changing `TZ` doesn't correct a time that has been set.
- A picture's time is set again if something changes it, even where a person has placed the picture.
- A text file is imported once, so `--dates` can't correct it afterward. A pasted line that looks
  like the start of a message is read as one, but it can't outweigh the dates in pictures' names.
- A file that's private or still being written is skipped and named, and is tried again next time.
  A picture that's skipped, or whose folder is, doesn't count as removed or moved, and an export's
  copies of it wait at the top until it can be read. One that has been moved to a hidden or private
  place since the last run does count as removed.
- A file at the top, at a path where a person had put a picture, is taken for their edit of it. It
  stays there, unsorted, even if it's a copy of another picture or a new one, until a person moves
  or renames it. The path is free again once a run finds no file there. A removed picture that comes
  back at such a path gets its time one run later.
- After an interrupted run, a picture that's back at exactly its old path is taken not to have
  moved.
