# Notes

## Open questions
None.

## Rules that must always hold
1. No picture of ours is ever deleted or overwritten, even if a run is cut short. The only files
   that are deleted are those in `.occasions/copies` whose bytes stay in the album, and only by
   `--clear-copies`.
2. A picture that one of us has moved or renamed is never moved again.
3. What was sorted earlier stays where it is when more arrives, unless it proves to be a greeting.
   Only a run with `--gather` may regroup it.
4. A late picture sent in reply to an occasion joins that occasion, whatever we now call its folder,
   whichever favorites we copy or keep, and wherever gathering has put it. The exceptions are a
   reply that's sent 5 times, which is a greeting, and one whose quote or original only comes after
   it was sorted, which stays in the occasion that it was sorted into.
5. However our exports overlap, and however often we unpack one, each picture is added once, even
   after the copies are cleared.
6. A picture's time is that of the first message that sent it.
7. A dry run changes nothing, and nor does a run that's refused.
8. A file that the program filed is never newly matched with a message by an undated name alone.
9. After a run that went well, running again with nothing changed moves nothing. After a gather,
   that holds with or without `--gather`.
10. Gathering never moves a picture that we placed, and regroups nothing out of a folder of ours.
11. If a gather is cut short, gathering again gives the same album as if it hadn't been.
12. The numbers that `--clear-copies` prints are those of the files that it really deleted.
13. Outside `.occasions`, the album ends up the same with or without `--clear-copies`.

## Other rules

### Exports and messages
- A text file is imported once, so `--dates` can't correct it afterward. Two text files with the
  same bytes are one export.
- A pasted line that looks like the start of a message is read as one, but it can't outweigh the
  dates in pictures' names.
- On a `>` line, `<attached: NAME>` is the message's own picture, unless the message attaches
  another file of any kind, or an earlier message in that export sent NAME. What comes before it is
  then the quote. Of two such lines, the last has the picture. If an earlier version missed that
  picture, it's sorted with the next new export that has its message.
- A message whose text begins with the invisible mark U+200E, and that attaches no file of any kind,
  is a phone's notice. Its words don't count toward a folder's name.

### Which file a message sent
- Only pictures move, by their extension, and no videos, links or empty files. Two files are the
  same picture if their bytes are the same, so a recompressed one is another picture.
- A message keeps the first file that it was matched with. A different file of that name stays at
  the top, unless a new message names it.
- A name is in doubt if the top has both that name and a numbered form of it, and their bytes differ
  or one can't be read. A run is refused if a new message has such a name, and either another new
  export gives it to a message of another minute, or earlier runs matched that file only with
  messages of other minutes. An old message counts as new if it has no file yet and a new export
  shows it. A file that can't be read is taken for any picture that has had its name.
- If a message's file never came, and its name holds a date, it's matched with the picture that had
  that name in another message, or else with a file of that name in a subfolder. That match survives
  a rename. It gives way to a file of that name that arrives at the top, unless a new message names
  that file. The date has to be a real one from 2000 to 2099, as 20210619 or 2021-06-19, and other
  digits may touch it.
- With no date in the name, the message waits for a file to arrive at the top. These don't count:
  - a picture that we took there, with the time that the program gave it
  - a copy with that time, unless a new export names it
  - a file that we took there from a subfolder, after a run had seen both it and the message
  - a file that comes with a new export that only names it in other messages, if the name is also
    another message's picture's, or a different file's in a subfolder.

### Files at the top
- A file at the top is taken for an export's if it has an attachment's name, with or without a
  number. There are two exceptions, which stay there as ours:
  - It has the time or the inode that its picture had in the album, or had when a run left it there.
    That covers a picture that we move to the top, even if we leave a copy in its place. But if the
    file is new, and its picture is still in its place or has only been moved, it's an extra copy.
  - It's at a path where we had put a picture, so it's taken for our edit, even if it's a copy of
    another picture or a new one. That lasts until we move or rename it, and a run finds no file
    there.
- A removed picture that comes back also stays at the top if no new export names it. One that comes
  back at a path where we had put a picture gets its time one run later.

### Occasions and their names
- A picture continues the latest burst within 3 hours of that burst's last picture. Otherwise it
  continues its sender's own last burst within 10 hours, or else starts an occasion, even by itself.
  A new picture that falls between two sorted occasions goes with the nearer.
- A quote counts if any export has it. What a sender posts within 10 minutes of a picture that's a
  reply is part of that reply. A late reply doesn't draw in the other pictures of its day.
- A folder is named by its first day and up to three words, with captions counting most, or else by
  its first sender. A name that's in use gets a number.

### Greetings
- A picture is a greeting once it has been sent in 3 different minutes, or 2 with a caption such as
  "good morning". It takes 5 if it first came as a reply, or along with a picture that its sender
  sent only once. So a batch that's shared again as a whole takes 3.
- Where different exports show a picture within 22 hours, only the one that shows it most often
  counts. Nor does a message count whose file never came, unless they all are like that.
- The greetings' folder counts as renamed if it's emptied and over half of it went to one place,
  where greetings are over half of the pictures, and there's no other picture of the chat.

### Our folders and favorites
- A picture that's in a subfolder when it's first seen was placed by us, and so were all those in a
  folder that we've renamed. If over half of a burst is in one such folder, the rest joins it.
- An occasion that was deleted gets its folder again for a new picture.
- An occasion follows the files that we moved, and never their copies, and so does the greetings'
  folder. If a picture's own file is deleted, a copy that's left is a favorite. That takes a run
  that saw both files, or another picture that's moved out of that folder at the same time.
  Otherwise copying and deleting counts as moving.
- A favorite still belongs to its own occasion. Once a run has seen it as one, only moving it to
  another folder has it judged again. Renaming it or its folder doesn't, and nor does anything else
  that's put there, even by a gather. If its occasion's folder is renamed, and the old one is gone,
  the occasion doesn't follow it. For both, a new folder counts as an old one renamed if over half
  of its pictures came from there, and left none.

### Times
- If phones' time zones disagree, a picture gets the earliest time shown, and one that's only in one
  export may miss its occasion. Changing `TZ` doesn't correct a time that has been set.
- A picture's time is set again if something changes it, even where we have placed the picture.

### Skipped files and interrupted runs
- A file that's private or still being written is skipped and named, and is tried again next time.
  A picture that's skipped, or whose folder is, doesn't count as removed or moved, and an export's
  copies of it wait at the top until it can be read. One that has been moved to a private place
  since the last run does count as removed.
- After an interrupted run, a picture that's back at exactly its old path is taken not to have
  moved.
- A run without `--gather` doesn't finish a gather that was cut short. The next gather does, apart
  from the folders that have become ours.

### Gathering
- A folder is also ours if it holds a picture that we renamed or edited. Deleting pictures or taking
  some out doesn't make it ours. An occasion whose folder is ours, has no pictures left, or can't
  all be read gives no pictures and takes none. A picture that hasn't changed since it was read
  counts as readable.
- In an album that an earlier version sorted, a folder counts as one that we made or renamed if the
  program couldn't have chosen its name, or if we placed the first of the pictures last seen in it.
- Occasions are judged as they'll be once the run has sorted its new pictures. The 3 pictures that
  make one big include late replies, favorites and deleted ones, but no greetings. Its days run from
  its first picture's date to its last's, leaving out late replies, unless it has nothing else. A
  late reply is still one if its original proves to be a greeting.
- Big occasions are taken in order of their first pictures. Each joins the chain before it, if it
  begins by the day after that chain's last day, and the chain then covers 21 days at most. A chain
  of 3 days or more is a trip.
- A small occasion stays if its last picture, late replies aside, is within 10 hours of the chat's
  last message. Otherwise it joins the earliest trip that has all its days, and a big occasion with
  a picture that its first sender sent, or sent again. Failing that, it goes to its first day's
  month, even if that folder is ours. It stays while that folder can't be opened.
- A later gather treats a trip as one big occasion, however few pictures it has left, and regroups
  nothing that's in a month's folder.
- A new picture that continues a gathered one's burst joins it where it is. A gathered occasion that
  has none of its pictures left in its trip's or month's folder is wherever most of them are now,
  even in a subfolder. If they were all deleted, it stays with that folder.

### Clearing
- The picture that makes a copy extra may have any name, and be at the top or in any folder that
  isn't hidden, including `Removed before`. Both are read again for this, so one that's private or
  still being written doesn't count.
- Files that only match each other are left and named, as are links, and subfolders with all that's
  in them. If the copies' folder is itself a link, nothing is cleared.
- A run that skips some files still clears the rest.
- A dry run names what would be left, and then exits with 1 too. Its numbers suppose that the moves
  that it prints can be made.
- Each name of a file that has hard links counts, with its full size.
- If the disk fails to sync the deletions, they're still counted, and the folder is named. A power
  cut may then bring those copies back.
