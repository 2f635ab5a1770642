# Reviews

## 2027-01-09, at 72eab6c

I ran the built program on a real disk: about 50 albums made by hand, 14,000 random histories of
exports, family changes, gathers and clearings, and 40,000 picture files with kills and with two
runs at once. I also tried hard links, odd names, years and time zones, and one album inside
another. Nothing lost a picture's bytes, panicked, hung or was slow. In the random histories, dry
runs agreed with real ones, and second runs moved nothing. I didn't try private files or mounts.

Below, each picture's line ends in ` (file attached)`, `/` separates a message's lines, and `TZ` is
UTC. Every run in the bugs exited with 0 and printed nothing on standard error. "The picnic" is this
export, with three different files, which a first run sorts into `2021-06-19 picnic`:

    19/06/2021, 14:05 - Ana: p1.jpg / picnic
    19/06/2021, 14:10 - Ana: p2.jpg
    19/06/2021, 14:15 - Ana: p3.jpg

### Bugs, worst first

1. **Copying favorites out of a renamed folder gives the occasion to the favorites.**
   - Input: sort the picnic. Rename its folder to `Mia picnic`, and before the next run, *copy*
     p1.jpg and p2.jpg to `Favorites`. Import `14/08/2021, 10:00 - Cy: late.jpg / > p3.jpg`.
   - Right: `Mia picnic/late.jpg`, by SPEC.md and rule 4. That folder still has all three pictures.
   - Seen: `late.jpg -> Favorites/late.jpg`, though p3.jpg isn't even there. It's right if the
     copies' folder is called `To print`, or if there's a run between the rename and the copying.

2. **A folder of favorites takes over the replies of an occasion that still has its folder.**
   - Input: sort the picnic with `25/06/2021, 10:00 - Ben: cat.jpg / cat` and
     `28/06/2021, 10:00 - Ben: dog.jpg / dog`. Move p1.jpg to `Favorites`, and run. Move cat.jpg and
     dog.jpg there too, and import `14/08/2021, 10:00 - Cy: late.jpg / > p1.jpg`.
   - Right: `2021-06-19 picnic/late.jpg`. NOTES.md says that a picture "that's moved to a folder of
     favorites still belongs to its own" occasion, and p1.jpg hasn't moved since it became one.
   - Seen: `late.jpg -> Favorites/late.jpg`. It also happens without dog.jpg, once a reply to
     cat.jpg has been sorted.

3. **A reply goes to the wrong occasion when two phones number their pictures differently.**
   - Input: sort Ana's export, and then Ben's, which has the same two pictures and a reply:

         Ana's:  19/06/2021, 09:00 - Ana: IMG-20210619-WA0001.jpg / picnic
                 19/06/2021, 21:00 - Cy: IMG-20210619-WA0002.jpg / concert
         Ben's:  19/06/2021, 09:00 - Ana: IMG-20210619-WA0002.jpg / picnic
                 19/06/2021, 21:00 - Cy: IMG-20210619-WA0003.jpg / concert
                 14/08/2021, 10:00 - Ben: IMG-20210814-WA0001.jpg / > IMG-20210619-WA0002.jpg

   - Right: the reply joins `2021-06-19 picnic`, as it does with Ben's export alone. In that export
     the name has one meaning, and neither of rule 4's exceptions applies.
   - Seen: it goes to `2021-06-19 concert`.

4. **Unpacking an old export again can leave every picture in the album twice.**
   - Input: a zip of the picnic whose files carry their messages' times. `unzip -o` it and run
     `--clear-copies`, and then do both again.
   - Right: three copies are set aside and cleared, by rule 5, README.md's "Later exports", and the
     ticket's "unpacking an old export again still adds no picture twice". NOTES.md's finer rule
     about a file's time allows for what happens, so it conflicts with those.
   - Seen: only `Extra copies cleared: 0 (0 bytes)`. All three files stay at the top as well as in
     their folder, and no line mentions them. Later runs leave them too.

5. **If "keep both" numbers an export's file, the family's own file takes its message.**
   - Input: sort `19/06/2021, 21:00 - Ana: IMG-20210619-WA0001.jpg / concert`, move that picture to
     the top, and run. Import another phone's
     `19/06/2021, 09:00 - Ben: IMG-20210619-WA0001.jpg / picnic`, whose different file is saved as
     `IMG-20210619-WA0001 (2).jpg`.
   - Right: the concert keeps 21:00 (rule 6), and the picnic's picture is sorted, or else the run
     says that it can't tell which file is meant.
   - Seen: the concert's time becomes 09:00, and the new picture is left "since no message sent"
     it. Renaming the two files afterward mends neither. In the same way, an unsent scan IMG-2.jpg
     that an earlier run had left at the top was sorted and redated in place of `IMG-2 (2).jpg`.

6. **An overlapping export from the same phone hides a greeting.**
   - Input: sort `19/06/2021, 09:30 - Gran: G-1.jpg / Good morning`. Then import an export with that
     message and `20/06/2021, 07:00 - Gran: G-2.jpg / Good morning`. Both files have the same bytes.
   - Right: it moves to `Greetings`, where the second export alone puts it. NOTES.md says that the
     export "that shows it most often counts", and that one shows it twice.
   - Seen: it stays in `2021-06-19 morning`.

7. **An occasion is split when two phones have different names for its sender.**
   - Input: sort `19/06/2021, 22:00 - Mum: a.jpg / wedding`. Then import another phone's export with
     that message and picture from `Granny`, and `20/06/2021, 07:00 - Granny: b.jpg`.
   - Right: b.jpg continues its sender's burst within 10 hours (NOTES.md), as it does with the
     second export alone.
   - Seen: `b.jpg -> 2021-06-20 from Granny/b.jpg`.

8. **In other languages than English, a video's line names the folder.**
   - Input, with ` (Datei angehängt)` after both files: `19/06/2021, 14:05 - Ana: a.jpg`,
     `19/06/2021, 14:06 - Ana: VID-20210619-WA0002.mp4` and `19/06/2021, 14:08 - Ben: Picknick`.
   - Right: `2021-06-19 picknick`, as in English. Nobody said the other words.
   - Seen: `2021-06-19 vid datei angehängt`.

9. **A caption such as `>_<` cuts a reply's batch in two.**
   - Input: the picnic, and from Cy on 14/08/2021, `late.jpg / > p3.jpg` at 10:00,
     `l2.jpg / >_< so sunny` at 10:01 and `l3.jpg` at 10:02.
   - Right: all three join the picnic, since NOTES.md makes what a sender posts within 10 minutes
     part of the reply, and that caption quotes nothing.
   - Seen: l2.jpg and l3.jpg go to `2021-08-14 from Cy`.

### Gaps for the owner to decide

I saw each of these. README.md or NOTES.md names or implies all but the last two.

- **A picture that you take to the top can end up in `Removed before`,** which README.md says to
  empty. Move p1.jpg to the top, and `unzip -o` the next export before any run. The run then moves
  it, against rule 2, and that's its only file.
- **A file that was cut short stays for good.** When the whole file comes, it's left at the top
  "since no message sent" it, which invites deleting the good one.
- **Another phone's picture of the same name and minute is never sorted,** and is reported in the
  same words. So is a new picture at a path where a person had put one.
- **A message whose file never came takes another phone's picture of that dated name.** A concert
  that was sent at 21:00 got the time 09:00, and the folder `2021-06-19 picnic concert`.
- **A wrong `--dates` is for good.** Passing the right one does nothing and says nothing, and a
  later, clear export leaves the picture in March instead of April. A pasted line with an older date
  and a picture's name also misdates that picture.
- **A removed picture that comes back may stay at the top,** unmentioned, if the disk gives it its
  old inode. That happened in the random histories.
- **An edit hides an occasion.** Rotate its only picture and rename its folder, and a reply makes
  the old folder again. The unedited picture goes to `Removed before`.
- **A folder that's moved to another disk, with a link in its place,** comes back whole in
  `Removed before`, and a reply to it fails in every run.
- **`--gather` merged a party, a funeral and a school day** from three senders on three days
  running, and two wedding pictures that were shared three times became greetings.
- **Another chat's album inside this one counts as the family's folders.** A picture that's in both
  chats is kept only in the inner album, and each album's run sets its time back to its own.
- **Dates with a two-digit year first are misread without warning.** `21/06/19` gave the folder
  `2019-06-21 picnic`, though the file was IMG-20210619-WA0001.jpg. I had no real phone to show that
  WhatsApp writes this.
- **An export that the program can't read isn't named,** once the album has another. Nor is one
  whose word for "file attached" it doesn't know, such as Polish. The run exits with 0, and says
  that no message sent the pictures.
