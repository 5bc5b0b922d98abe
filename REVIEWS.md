# Reviews

## 2027-01-07, at a9d2cf1

**No bug found.** Feeds below are written for `printf`.

### What was tried

- 120,000 random messages, with and without a carrier's signals, with four kinds of line end, and
  with up to half of their control characters dropped. No story was joined, cut short or given a
  wrong field, and no message vanished. The intact ones that were set aside fell under 3 and 6 below.
- `--missing` against a new model of README.md's rules, on 1,500 feeds with numbers at each rule's
  edge. They all agreed. The cases in examples.jsonl and ticket.jsonl give their output and exit code.
- Prose that resembles a header, a stamp or a signal, right-to-left text, a byte-order mark, and the
  command's output piped back into it.
- Links, named pipes, a slow writer, a slow reader, full or closed outputs, and a file that grows, is
  replaced or is cut short while it's read. The last is refused with code 2.
- Eleven feeds of 100 MB, most of them awkward, in the listing, `--json` and `--missing`. The slowest
  took 11 seconds. The most memory was 1.2 GB, for one text of control characters in JSON.

### For the owner to decide

README.md or NOTES.md names each of these gaps, and the program does what they say. Each could still
hurt an editor. The worst are first.

1. **`--missing` can write nothing and exit with 0 after a loss.** With 001-300, and then a new day of
   021-099 and 150-199, it misses all 70 lost messages, since it doesn't see the restart. With
   001-080, and then a day that has 040 damaged and lacks 041, yesterday's stories hide both. An agency
   that sends up to 101 messages a day has this in any capture of two days. It also misses what's lost
   just before a restart at midnight. With 299, 300, 001, 250, 251, it asks for 252-298 of the wrong
   day, and not for 002-249.
2. **A message can vanish as routing,** with no report and code 0, if it has no framing character and
   no readable header. After a story, `NNNN ZCZC WLA2\r\na0#2 1 pol 2\r\nKILL\r\nKill a001.\r\nNNNN`
   loses a kill, and `--damaged` can't show it.
3. **Intact stories are set aside for ordinary content:** "Flight MH370 8 Mar 2014", a table's line
   that begins "120530 MAR 27", "Sent (071200 GMT jan 27) today", or the keywords "U21 A team 2". They
   are reported, but a resend will be set aside too. An earlier ticket chose these rules.
4. **Two stories can be written as one,** with code 0. A dropout from inside one text to inside the
   next gave "Minister resigns. r is dead." There's also the join that an earlier ticket accepted, as
   in `\001a001 3 pol 1\r\nK\r\n\002One. 071045 GMT jan 91b002 u pol 1\r\nL\r\nTwo.\003\004`, and a
   short story with a garbled header can end up in the trailer before it.
5. **Routing with a date can be reported as damage,** though the ticket allows routing in any form.
   `ZCZC WLA123 7 Jan 2027\r\n` before an intact message gives two reports and code 1, with
   `--missing` too. A carrier with that form would give them for every message. This is the open
   question in NOTES.md.
6. **A header's line ends can set an intact story aside.** That happens with lone CRs, optional
   information and no keywords, as in `\001a001 3 pol 1 lead\r\r\002Text.\003\004`. It also happens to
   any story with keywords whose lines end with LF and then CR, though NOTES.md says "CR, LF or both".
7. **On a carrier's feed, less is recovered.** A story that lost just its SOH is set aside. So is one
   that lost just its EOT, if it's the last and `NNNN` follows, or if the next routing is as long as
   `0457 pp bonn/zürich desk`. These are reported.
8. **A damaged story can be written with a wrong part,** and code 0. A text that ends "Hold until
   071200 GMT jan 91", has no trailer and lost its ETX, becomes "Hold until ". A header that ends
   `leadBonn\r\n\000`, having lost a line break, has a NUL for its keywords. Keywords `911` that ran
   into the word count 1 before CR CR LF make it 1911. With EOT and SOH lost, `jan 91 ZZa002` has the
   source `ZZa`.
9. **One lost byte garbles a whole UTF-8 text,** with no warning, since it's then read as Latin-1. So
   `Zürich caf\303` becomes "ZÃ¼rich cafÃ".

### Harmless differences from README.md

- Limits says that a standard header's shape sets a story aside wherever it stands. In the trailer, as
  in `\003MH370 3 Mar 2014\004`, the story is written with all of its text and `Lost: EOT`, and the
  rest of its trailer is reported as a fragment.
- The table says that a story with no SOH is recovered after ETX and a stamp. It's set aside if 34 or
  more bytes of filler lie between that ETX and a stamp with a zone.

## 2027-01-07, at 3081684

**One small bug found.** It sets a sound story aside, and reports it. Feeds are written for `printf`.

### The bug

**A space after the word count sets a story with no keywords aside, if its first line ends with a
lone CR.**

- Input: `\001a001 1 pol 3 \r\r\002Text.\003\004`. It's the same with `\r\r\n`, as on a CR LF line that
  dropped one LF.
- Right answer: story a001, with priority 1, category pol, no keywords and code 0. NOTES.md says that
  after two CRs a story "is set aside if it has optional information, where keywords could hide, and
  otherwise has a blank keyword line". This one has none, and no keywords could hide in a space. The
  program agrees when the lines end with `\r\n\r\n`, where it gives `"information":""`. It also writes
  the story if the space is left out.
- What it did: wrote no story, reported `set aside a001 1 pol 3 (offset 0, 24 bytes): its header can't
  be read`, and exited with 1. `--missing` asks for the story again. An agency that always sends that
  space, and ends its lines with CR, would have every story without keywords set aside.

### What was tried

- 3.9 million pairs of messages: every way to lose their eight framing characters and four header
  line ends, with a standard, an agency's or a garbled second header, five trailers, four kinds of
  line end, and with or without keywords, information and a carrier. No story that was written had a
  wrong source, priority, category, keywords or text, apart from the joins that README.md gives.
- The last two tickets' "as before", against builds from before each, on 300,000 noisy messages with
  random gaps. The stories and the list were the same. So were the fragments, apart from just the
  24,460 gaps that a separate model passes over. The release build agreed with `stet build`'s.
- Both outputs sent to one file, pipe or terminal, where no report broke into a line. Pipes that don't
  block, a socket, input that was partly read, a limit on file size, signals, odd file names and
  wrong options.
- A capture of 4.5 GB, from a file and a pipe. It took about 25 seconds, and the offsets were right.
- Headers with spaces, filler and blank lines in odd places, empty texts, and Latin-1 text.

### For the owner to decide

These are more gaps, beside the nine above. The worst are first.

10. **An extra header line can become the keywords, with code 0, though nothing was lost.**
    `\001a001 3 pol 1\r\rBy Jane Doe\r\002Text.\003\004` has lines that end with CR, a blank keyword
    line and a third line. It's written with `Keywords: By Jane Doe`. README.md says that such a
    message is set aside unless it also loses a line break, and with LF or CR LF it is. It isn't
    counted as a bug, since a teleprinter's header that lost some of its line ends has the same bytes.
11. **A late resend can hide the next day's loss.** With 001-300, a resend of 005, then 301, and then a
    new day of 001-050 that lacks 005, `--missing` doesn't list the new day's 005. If the first 005
    was damaged, it's still asked for, though its resend came.
12. **Parts that share a number hide each other's loss.** After a whole a002, a second a002 with the
    same priority and category and another text, cut off, gives an empty list and code 0. The
    fragment is still reported on standard error.
13. **A lost ETX can change a figure.** This is gap 8, but the stamp can begin inside a number.
    `\001a001 3 pol 1\r\nK\r\n\002Exports 3120000 May 26\004` is written as "Exports 3", with code 0.
14. **`--missing` can ask for many messages that were never sent.** With 001-300 that lacks 150, a new
    day's 001 and then the resend of 150, it asks for 002-149 of the new day, and for 150 again. A day
    that ends at 985 has 986-999 listed.
15. **An intact story's characters can be misread,** with code 0. Latin-1 keywords with a no-break space
    after an accented capital, as in `SANT\311\240: grippe`, are also valid UTF-8, and become
    "SANTɠ: grippe". Windows-1252, which is left out, has its euro sign and quotes listed as U+FFFD.
