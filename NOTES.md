# Notes

## Rules that must always hold

1. Two messages with standard headers are never joined, whichever control characters were lost. Nor
   are any others, apart from the joins that README.md gives under Limits.
2. An intact story comes through whole, whatever damage is before or after it, unless it holds a
   standard header, or a header or a stamp that counts by the rules in README.md.
3. A story that's written out has all of its text, and its own priority, category and keywords.
   If that's uncertain, it's set aside.
4. Nothing vanishes. Every byte is in one story, in one damaged fragment whose position is
   reported, or in the idle filler or a carrier's signals between messages. A message is never taken
   for a carrier's routing, apart from the remains that README.md gives under Limits.
5. Whatever is written, story or fragment, is written in full. Valid UTF-8 is written unchanged, and
   no byte is dropped in reading the characters.
6. No feed crashes or hangs the command, and nothing in a feed can pose as the command's own output.
7. `--missing` hides no loss, and lists nothing else. A number that a round covers is listed exactly
   once for that round if the round has no story with it, or has a fragment with it that isn't
   replaced.
8. Intact messages with a carrier's signals between them give no report, and exit with 0 unless
   `--missing` lists a number, so long as the routing has no sign of a message.

## Other rules

- NUL, SYN and DEL never stand for the space that makes a stamp prose, or for one in a header's shape,
  even in a keyword line.
- If the first line ends with two or more CRs, the words that come next are the keywords so long as the
  header has an LF, as a teleprinter's does. With no words and no optional information, the keyword
  line is blank.
- A story is never set aside for its word count, which is an estimate, or for a skipped number.
- The format's limits on the optional information and the keyword line aren't enforced.
- A trailer needn't be a time stamp, and is written out as it came. More than 50 bytes of it, not
  counting filler at its ends, set its story aside.
- A time stamp counts as a clue only with an English month, and a zone of three capitals or none.
- The listing indents text, and shows control characters as pictures such as ␂, or as U+FFFD. JSON
  keeps them, along with the line breaks as they arrived.
- A fragment's header needs only the shape of its first five fields to give it a number. One digit of
  the word count is enough, and whatever follows that doesn't matter.
- A number can be 0. A later round that has it covers it, and one that doesn't reaches down only to 1.
- A number that belongs to the round before can raise that round's highest, or lower its lowest.
- `--missing` takes seconds on a capture of 100 MB, however many series, rounds or repeats it has.
