# Notes

## Open questions
- **What does a reply look like in the export?** SPEC.md names no chat program. This reads
  WhatsApp's text exports, which as far as we know leave out what a message replied to. So a reply
  is a message with a line that begins with `>` and quotes an earlier message. An export with no
  such lines is sorted by time and sender alone.
- **Does "stable" or "greetings go to a side folder" win,** when a picture that was sorted earlier
  is then forwarded again and again? It goes to the side folder, unless a person has placed it.
  That's the only time that a sorted picture moves.

## Rules that must always hold
1. No picture of ours is ever deleted or overwritten, even if a run is cut short.
2. A picture that one of us has moved or renamed is never moved again.
3. What was sorted earlier stays where it is when more arrives, unless it proves to be a greeting.
4. A late picture sent in reply to an occasion joins that occasion, whatever we now call its folder.
5. However our exports overlap, each picture is added once.
6. A picture's time is that of the first message that sent it.
7. A dry run changes nothing.
