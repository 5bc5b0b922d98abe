# Notes

## Open questions

- Should NUL, SYN or DEL in a keyword line also stand for a space in the signs of a second message? They
  count as white space only in reading the keywords. So a stamp straight after a word and a NUL isn't
  prose, and sets its story aside, and fields with NULs between them don't have a header's shape.

## Rules that must always hold

1. Two messages with standard headers are never joined, whichever control characters were lost. Nor
   are any others, apart from the joins that README.md gives under Limits.
2. An intact story comes through whole, whatever damage is before or after it, unless it holds a
   standard header, or a header or a stamp that counts by the rules in README.md.
3. A story that's written out has all of its text, and its own priority, category and keywords.
   If that's uncertain, it's set aside.
4. Nothing vanishes. Every byte is in one story, in one damaged fragment whose position is
   reported, or in the idle filler or a carrier's signals between messages. A message is never taken
   for a carrier's routing, apart from the remains that README.md gives under Limits.
5. No feed crashes or hangs the command, and nothing in a feed can pose as the command's own output.
6. Whatever is written, story or fragment, is written in full.
7. `--missing` hides no loss. A number that a round covers is listed exactly once for that round if
   the round has no story with it, or has a fragment with it that isn't replaced.
8. `--missing` lists nothing else.
9. Intact messages with a carrier's signals between them give no report, and exit with 0 unless
   `--missing` lists a number, so long as the routing has no sign of a message.
10. Valid UTF-8 is written unchanged, and no byte of a text or a fragment is dropped in reading its
    characters.

## Other rules

- Filler is NUL, SYN, DEL, space, tab, CR and LF. Anything else between messages is a fragment,
  unless it's a carrier's signals: `NNNN`, or `ZCZC` and its routing, or both in that order, which
  with any filler take up all of a gap.
- A gap with a sign of a message is never routing, and is split and judged as any other. The signs are
  STX, ETX, EOT, and the shape of a standard or an agency's header. A time stamp alone isn't one.
- A header's line may end with CR, with LF, or with CR and then LF. If the first line lost both, the
  story is set aside.
- Two CRs with no keywords after them may end the first line and a blank one, or be a teleprinter's
  CR CR LF after keywords that ran into the first line. The story is set aside if it has optional
  information, where keywords could hide, and otherwise has a blank keyword line. A space after
  the word count, with only white space after it on that line, isn't optional information.
- Words after two or more CRs are on a third line if the header has no LF at all, so the story is set
  aside. If it has an LF, the CRs are one teleprinter's line end, and the words are the keywords.
- From the end of a header's first line to its STX, NUL, SYN and DEL count as white space. They're
  dropped from the keywords' ends, are kept inside them, and alone are neither keywords nor a third
  line.
- A story is never set aside for its word count, which is an estimate, or for a skipped number.
- An agency's own header is letters and then 2 or more digits, and then, each after a space, one
  letter or digit, letters, and digits.
- The format's limits on the optional information and the keyword line aren't enforced.
- A trailer may hold anything, but more than 50 bytes, not counting filler at its ends, sets its story
  aside.
- A time stamp counts as a clue only with an English month, and a zone of three capitals or none.
  Any other trailer is still written out as it came.
- The listing indents text, and shows control characters as pictures such as ␂, or as U+FFFD. JSON
  keeps them, along with the line breaks as they arrived.
- A fragment's header needs only the shape of its first five fields to give it a number. One digit of
  the word count is enough, and whatever follows that doesn't matter.
- A number can be 0. A later round that has it covers it, and one that doesn't reaches down only to 1.
- A number that belongs to the round before can raise that round's highest, or lower its lowest.
- `--missing` takes seconds on a capture of 100 MB, however many series, rounds or repeats it has.
