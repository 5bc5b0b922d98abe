# Notes

## Open questions

1. **Should a story that quotes a header be written out?** A story whose text has something shaped
   like a whole header (`byn0178 2 pol 195`, or by chance `MH370 3 Mar 2014`) can be, byte for byte,
   two stories that lost the control characters between them. Rules 1 and 2 disagree here. We let
   rule 1 win, and set the story aside. A message number alone, as in "corrects byn0178", does no harm.
2. **Does the line lose more than control characters?** SPEC.md names only those. If it drops a
   whole run of bytes, from inside one story to inside a later one, what's left is a well-formed
   message, and it's written out. Word counts are estimates and message numbers may skip, so we
   don't set a story aside on the word of either.
3. **Do two CRs end one header line, or two?** With no keywords after them, they may end the first
   line and a blank one. Or they're a teleprinter's CR CR LF, after keywords that ran into the first
   line. We set the story aside if it has optional information, where keywords could hide, and
   otherwise read a blank line. That's wrong only if a teleprinter's keywords were 1 to 3 digits, and
   ran into the word count.
6. **What may a trailer hold besides a stamp?** We allow anything, up to 50 bytes. So if EOT, SOH, STX
   and ETX are lost, a very short story with a garbled header ends up in the trailer before it. And
   if EOT and SOH are lost, the separator in `jan 91 ZZa002` is read as part of the next source.
   Knowing the agency's separator and sources would stop both.
7. **Should a failure to write standard error change the exit code?** It doesn't, so the code is 1
   although the fragments' positions were lost. `--damaged` still gives them. The alternative is 3.

## Rules that must always hold

1. Text from two stories is never joined, whichever control characters were lost.
2. An intact story comes through whole, whatever damage is before or after it.
3. A story that's written out has all of its text, and its own priority, category and keywords.
   If that's uncertain, it's set aside.
4. Nothing vanishes. Every byte is in one story, in one damaged fragment whose position is
   reported, or in the idle filler between messages.
5. No feed crashes or hangs the command, and nothing in a feed can pose as the command's own output.

## Other rules

- Filler is NUL, SYN, DEL, space, tab, CR and LF. Anything else between messages is a fragment.
- A header's line may end with CR, LF or both. If the first line lost both, the story is set aside.
- An agency's own header is letters and then 2 or more digits, and then, each after a space, one
  letter or digit, letters, and digits. In a text it counts just when its letters end with the
  story's own source, wherever it stands on its line.
- The format's limits on the optional information and the keyword line aren't enforced.
- A trailer of more than 50 bytes, not counting filler at its ends, sets its story aside.
- A time stamp counts as a clue only with an English month, and a zone of three capitals or none.
  Any other trailer is still written out as it came.
- A story that lost its SOH may have a wrong source, if a stray letter came just before it or the
  capture began inside it.
- If a text ends with a time stamp of its own, has no trailer and lost its ETX, that stamp is written
  as the trailer.
- Each field, text and fragment is read as UTF-8 if it's valid as that, and otherwise as Latin-1.
- The listing indents text, and shows control characters as pictures such as ␂, or as U+FFFD. JSON
  keeps them, along with the line breaks as they arrived.
