# Reviews

Bugs 1, 2, 4, 10 and 11 have since been fixed, and so has bug 5, apart from its unsent scan.

## 2027-01-09, at 72eab6c

I ran the built program on a real disk: about 50 albums made by hand, 14,000 random histories of
exports, family changes, gathers and clearings, and 40,000 picture files with kills and with two
runs at once. I also tried hard links, odd names, years and time zones, and one album inside
another. Nothing lost a picture's bytes, panicked, hung or was slow. In the random histories, dry
runs agreed with real ones, and second runs moved nothing. I didn't try private files or mounts.

Below, each picture's line ends in ` (file attached)`, `/` separates a message's lines, and `TZ` is
UTC. Every run in the bugs exited with 0 and printed nothing on standard error. "The picnic" is this
export, with three different files, which a first run sorts into `2021-06-19 picnic`:

    19/06/2021, 14:05 - Ana: p1.jpg / picnic
    19/06/2021, 14:10 - Ana: p2.jpg
    19/06/2021, 14:15 - Ana: p3.jpg

### Bugs, worst first

1. **Copying favorites out of a renamed folder gives the occasion to the favorites.**
   - Input: sort the picnic. Rename its folder to `Mia picnic`, and before the next run, *copy*
     p1.jpg and p2.jpg to `Favorites`. Import `14/08/2021, 10:00 - Cy: late.jpg / > p3.jpg`.
   - Right: `Mia picnic/late.jpg`, by SPEC.md and rule 4. That folder still has all three pictures.
   - Seen: `late.jpg -> Favorites/late.jpg`, though p3.jpg isn't even there. It's right if the
     copies' folder is called `To print`, or if there's a run between the rename and the copying.

2. **A folder of favorites takes over the replies of an occasion that still has its folder.**
   - Input: sort the picnic with `25/06/2021, 10:00 - Ben: cat.jpg / cat` and
     `28/06/2021, 10:00 - Ben: dog.jpg / dog`. Move p1.jpg to `Favorites`, and run. Move cat.jpg and
     dog.jpg there too, and import `14/08/2021, 10:00 - Cy: late.jpg / > p1.jpg`.
   - Right: `2021-06-19 picnic/late.jpg`. NOTES.md says that a picture "that's moved to a folder of
     favorites still belongs to its own" occasion, and p1.jpg hasn't moved since it became one.
   - Seen: `late.jpg -> Favorites/late.jpg`. It also happens without dog.jpg, once a reply to
     cat.jpg has been sorted.

3. **A reply goes to the wrong occasion when two phones number their pictures differently.**
   - Input: sort Ana's export, and then Ben's, which has the same two pictures and a reply:

         Ana's:  19/06/2021, 09:00 - Ana: IMG-20210619-WA0001.jpg / picnic
                 19/06/2021, 21:00 - Cy: IMG-20210619-WA0002.jpg / concert
         Ben's:  19/06/2021, 09:00 - Ana: IMG-20210619-WA0002.jpg / picnic
                 19/06/2021, 21:00 - Cy: IMG-20210619-WA0003.jpg / concert
                 14/08/2021, 10:00 - Ben: IMG-20210814-WA0001.jpg / > IMG-20210619-WA0002.jpg

   - Right: the reply joins `2021-06-19 picnic`, as it does with Ben's export alone. In that export
     the name has one meaning, and neither of rule 4's exceptions applies.
   - Seen: it goes to `2021-06-19 concert`.

4. **Unpacking an old export again can leave every picture in the album twice.**
   - Input: a zip of the picnic whose files carry their messages' times. `unzip -o` it and run
     `--clear-copies`, and then do both again.
   - Right: three copies are set aside and cleared, by rule 5, README.md's "Later exports", and the
     ticket's "unpacking an old export again still adds no picture twice". NOTES.md's finer rule
     about a file's time allows for what happens, so it conflicts with those.
   - Seen: only `Extra copies cleared: 0 (0 bytes)`. All three files stay at the top as well as in
     their folder, and no line mentions them. Later runs leave them too.

5. **If "keep both" numbers an export's file, the family's own file takes its message.**
   - Input: sort `19/06/2021, 21:00 - Ana: IMG-20210619-WA0001.jpg / concert`, move that picture to
     the top, and run. Import another phone's
     `19/06/2021, 09:00 - Ben: IMG-20210619-WA0001.jpg / picnic`, whose different file is saved as
     `IMG-20210619-WA0001 (2).jpg`.
   - Right: the concert keeps 21:00 (rule 6), and the picnic's picture is sorted, or else the run
     says that it can't tell which file is meant.
   - Seen: the concert's time becomes 09:00, and the new picture is left "since no message sent"
     it. Renaming the two files afterward mends neither. In the same way, an unsent scan IMG-2.jpg
     that an earlier run had left at the top was sorted and redated in place of `IMG-2 (2).jpg`.

6. **An overlapping export from the same phone hides a greeting.**
   - Input: sort `19/06/2021, 09:30 - Gran: G-1.jpg / Good morning`. Then import an export with that
     message and `20/06/2021, 07:00 - Gran: G-2.jpg / Good morning`. Both files have the same bytes.
   - Right: it moves to `Greetings`, where the second export alone puts it. NOTES.md says that the
     export "that shows it most often counts", and that one shows it twice.
   - Seen: it stays in `2021-06-19 morning`.

7. **An occasion is split when two phones have different names for its sender.**
   - Input: sort `19/06/2021, 22:00 - Mum: a.jpg / wedding`. Then import another phone's export with
     that message and picture from `Granny`, and `20/06/2021, 07:00 - Granny: b.jpg`.
   - Right: b.jpg continues its sender's burst within 10 hours (NOTES.md), as it does with the
     second export alone.
   - Seen: `b.jpg -> 2021-06-20 from Granny/b.jpg`.

8. **In other languages than English, a video's line names the folder.**
   - Input, with ` (Datei angehängt)` after both files: `19/06/2021, 14:05 - Ana: a.jpg`,
     `19/06/2021, 14:06 - Ana: VID-20210619-WA0002.mp4` and `19/06/2021, 14:08 - Ben: Picknick`.
   - Right: `2021-06-19 picknick`, as in English. Nobody said the other words.
   - Seen: `2021-06-19 vid datei angehängt`.

9. **A caption such as `>_<` cuts a reply's batch in two.**
   - Input: the picnic, and from Cy on 14/08/2021, `late.jpg / > p3.jpg` at 10:00,
     `l2.jpg / >_< so sunny` at 10:01 and `l3.jpg` at 10:02.
   - Right: all three join the picnic, since NOTES.md makes what a sender posts within 10 minutes
     part of the reply, and that caption quotes nothing.
   - Seen: l2.jpg and l3.jpg go to `2021-08-14 from Cy`.

### Gaps for the owner to decide

I saw each of these. README.md or NOTES.md names or implies all but the last two.

- **A picture that you take to the top can end up in `Removed before`,** which README.md says to
  empty. Move p1.jpg to the top, and `unzip -o` the next export before any run. The run then moves
  it, against rule 2, and that's its only file.
- **A file that was cut short stays for good.** When the whole file comes, it's left at the top
  "since no message sent" it, which invites deleting the good one.
- **Another phone's picture of the same name and minute is never sorted,** and is reported in the
  same words. So is a new picture at a path where a person had put one.
- **A message whose file never came takes another phone's picture of that dated name.** A concert
  that was sent at 21:00 got the time 09:00, and the folder `2021-06-19 picnic concert`.
- **A wrong `--dates` is for good.** Passing the right one does nothing and says nothing, and a
  later, clear export leaves the picture in March instead of April. A pasted line with an older date
  and a picture's name also misdates that picture.
- **A removed picture that comes back may stay at the top,** unmentioned, if the disk gives it its
  old inode. That happened in the random histories.
- **An edit hides an occasion.** Rotate its only picture and rename its folder, and a reply makes
  the old folder again. The unedited picture goes to `Removed before`.
- **A folder that's moved to another disk, with a link in its place,** comes back whole in
  `Removed before`, and a reply to it fails in every run.
- **`--gather` merged a party, a funeral and a school day** from three senders on three days
  running, and two wedding pictures that were shared three times became greetings.
- **Another chat's album inside this one counts as the family's folders.** A picture that's in both
  chats is kept only in the inner album, and each album's run sets its time back to its own.
- **Dates with a two-digit year first are misread without warning.** `21/06/19` gave the folder
  `2019-06-21 picnic`, though the file was IMG-20210619-WA0001.jpg. I had no real phone to show that
  WhatsApp writes this.
- **An export that the program can't read isn't named,** once the album has another. Nor is one
  whose word for "file attached" it doesn't know, such as Polish. The run exits with 0, and says
  that no message sent the pictures.

## 2027-01-09, second review, at 3febfea

I looked where the first review didn't, with the built program on a real disk: private and read-only
files and folders, an iPhone's captions, two phones in different time zones, stray text files, a
removed catalog, and albums that four earlier versions had sorted. That was about 90 albums made by
hand, and 6,000 damaged or cut-short exports, which I only checked for panics and failures. For size
I tried 120 exports at once (10 s and 1 GB), 305,000 copies to clear (8 s), one burst of 30,000
pictures, and 6,000 replies with one sticker. Nothing panicked, hung or deleted a picture's last
file, and the upgrades went well. I didn't try mounts or a really full disk, and had no export from
a real phone.

The notation and "the picnic" are as above, and the numbers go on from there. `X.jpg` stands for
`IMG-20210619-WA0001.jpg`. Runs exited with 0 and printed no error, unless I say otherwise.

### Bugs, worst first

10. **An iPhone's picture is never sorted if its caption's last line begins with `>`.**
    - Input, as written, with or without earlier messages:

          [19/06/2021, 14:05:00] Ana: Mia said:
          > I want more cake <attached: 00000001-PHOTO-2021-06-19-14-05-00.jpg>

    - Right: it's sorted and dated, as the same message from Android is. If that line quotes an
      earlier caption, as `> picnic <attached: …>` does, it joins that occasion (rule 4).
    - Seen: `Pictures left at the top, since no message sent them: 1`, which is false, in every run.
      The captions `> picnic` and `>_< so sunny` do the same. Unlike in bug 9, it gets no folder.

11. **Unpacking an old export along with a new one gives a sorted picture the wrong time.**
    - Input: sort Ana's `19/06/2021, 21:00 - Ana: X.jpg / concert`. Unpack her export again, and
      then Ben's `19/06/2021, 09:00 - Ben: X.jpg / picnic`, keeping his different file as
      `X (2).jpg`. Run.
    - Right: the concert keeps 21:00 (rule 6), and the picnic is sorted, or else the run is refused,
      as it is when both exports are new.
    - Seen: the concert's time becomes 09:00, and Ben's picture is left "since no message sent" it.
      This ends like bug 5, but the family has moved nothing.

12. **Removing the catalog, as the program advises, can misdate a picture for good.**
    - Input: sort Ben's `19/06/2021, 09:00 - Ben: X.jpg / picnic`, and then Ana's
      `19/06/2021, 21:00 - Ana: X.jpg / wedding`, which is another picture. Both texts stay at the
      top. Remove `.occasions/catalog`, and run.
    - Right: the wedding keeps 21:00 (rule 6). The message for a damaged catalog says to "remove it
      to keep all that's in folders as it is".
    - Seen: the run prints nothing, and sets `2021-06-19 wedding/X.jpg` to 09:00. Unpacking Ana's
      export again doesn't correct it.

13. **With phones in two time zones, a new occasion is swallowed by an old one.**
    - Input: sort Ana's export, and then Ben's, whose clock is an hour behind:

          Ana's:  19/06/2021, 14:05 - Ana: p1.jpg / picnic
                  14/08/2021, 11:00 - Cy: late.jpg / > p1.jpg
          Ben's:  19/06/2021, 13:05 - Ana: p1.jpg / picnic
                  14/08/2021, 10:00 - Cy: late.jpg / > p1.jpg
                  14/08/2021, 11:03 - Cy: z1.jpg / zoo
                  14/08/2021, 11:05 - Cy: z2.jpg

    - Right: z1.jpg and z2.jpg go to `2021-08-14 zoo`, as with Ben's export alone. They came 63
      minutes after the reply, and "a late reply doesn't draw in the other pictures of its day".
    - Seen: both go to `2021-06-19 picnic`. NOTES.md excuses a picture "that's only in one export",
      but they also join the picnic when both exports have them and are sorted in one run.

14. **A gather moves a private picture, stops without printing its moves, and then loses track.**
    - Input, run without the right to override file modes: sort
      `25/06/2021, 10:00 - Ben: cat.jpg / cat` and `28/06/2021, 10:00 - Ben: hi`. `chmod 000` the
      picture, and run `--gather`. Then import a longer export that has cat.jpg.
    - Right: the gather finishes and prints its move, since NOTES.md counts an unchanged picture as
      readable, or else it skips that one and exits with 1. Nobody removed the picture.
    - Seen: the gather moves it to `2021-06 everyday`, prints only "access is denied", and exits
      with 2. Any other moves of that run are made and not printed. The import then prints
      `cat.jpg -> Removed before/cat.jpg` and exits with 1, so the album has it twice. A plain run
      stops in the same way when a private picture proves to be a greeting. With 40 new pictures in
      the same run, the gather goes well.

15. **A picture that's moved into a small, renamed occasion doesn't take its replies along.**
    - Input: sort the picnic with `25/06/2021, 10:00 - Ben: c1.jpg / cake`. Rename the cake's folder
      to `Birthday`, and run. Move p3.jpg there, and run. Import
      `14/08/2021, 10:00 - Cy: late.jpg / > p3.jpg`.
    - Right: `Birthday/late.jpg`. NOTES.md says that a picture "that's moved into another occasion's
      folder belongs to that occasion", and it does if that folder wasn't renamed.
    - Seen: `late.jpg -> 2021-06-19 picnic/late.jpg`. The same happens when two pictures are moved
      into a renamed occasion of two.

16. **A note at the top that has no message in it gets every run refused.**
    - Input: the picnic, and a `diary.txt` with the one line `03/04/2021 10:00 - dentist`.
    - Right: the picnic is sorted. That file has no message, whichever way its date is read.
    - Seen: exit 2, and "the dates in diary.txt could be read either way". With `--dates day-first`
      the run works, but the next one without it is refused again, unlike for a real export.

### Gaps for the owner to decide

I saw each of these. README.md or NOTES.md names or implies all but the last three.

- **A copy that you make before a picture is sorted becomes its only file.** Unpack the picnic, copy
  p2.jpg to `To print`, and run `--clear-copies`. The file at the top is deleted, and the picnic's
  folder never gets it, so throwing away `To print` loses the picture. If you extract an export into
  a subfolder of the album, and *copy* its files to the top, that happens to all its new pictures.
  Once that subfolder is deleted, the next export puts them all in `Removed before`.
- **Rescuing the only greeting can make its occasion's folder the side folder.** A wedding picture
  that was shared three times went to `Greetings`. I moved it back to `2021-06-19 wedding`, and left
  `Greetings` there, empty. Gran's next "Good morning" went to the wedding's folder. A reply to a
  picture that's rescued into a new folder doesn't join it either.
- **Mixed-up exports are only noticed if the second file is numbered in parentheses.** With
  `X 2.jpg`, `X (copy 1).jpg`, `X - Copy.jpg` or `X.jpg~`, the run isn't refused. The concert got
  the picnic's time, and the folder `2021-06-19 picnic concert`.
- **A reply is sorted for good while its original is being skipped.** With the original private or
  still being written, the reply went to `2021-08-14 from Cy`, and stayed there when the next run
  sorted the original.
- **Renaming a folder that has a private picture** sends an export's copy of it to `Removed before`.
- **A reply in words doesn't cover the pictures after it.** `> p1.jpg / Found more` at 10:00, and
  the same sender's picture at 10:01, made a new occasion. Only a message's first `>` line counts,
  so `> Ana / > p1.jpg` is no reply either.
- **Three pictures that one export calls `image.jpg`** count as three sendings of the file with that
  name, which goes to `Greetings`. `image (1).jpg` and `image (2).jpg` stay at the top as unsent.
- **`--clear-copies` frees nothing if the catalog can't be saved,** as may happen when a new export
  has just filled the disk. With a limit on file size in place of a full disk, it exited with 2, and
  left the earlier runs' copies too.
- **Privacy isn't carried over.** A `chat.txt` with mode 600 gave a catalog, which has its messages,
  with mode 644. A gather moved a picture from a folder with mode 700 to one with 755.
- **Words that nobody said can name a folder:** `live location shared` and `poll lunch option` from
  Android's unmarked lines, and `img heic wedding` from a picture that was sent as a document. I
  wrote those lines from memory of what WhatsApp exports.
