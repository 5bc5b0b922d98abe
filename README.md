# wiresplit

wiresplit is a command for wire editors. It splits a captured news agency feed in the IPTC 7901 format
into stories, each with its priority, category and keywords.

A noisy line drops the control characters that mark where a story starts and ends. wiresplit recovers
the stories that it can be sure of. It sets the rest aside as damaged *fragments*, so that you don't
publish a mixture of two stories. It can also list the messages to ask the agency for again.

## Splitting a feed

Build the command, and give it the file that you captured. This example makes a small feed, in which
the first story was cut off and the second lost the character that ends its text (ETX):

    $ stet release -o out/wiresplit
    $ printf '\001byn0177 4 spo 80\r\nTennis\r\n\002Graf won the' > feed
    $ printf '\001byn0178 2 pol 3\r\nBonn-Budget\r\n\002The budget passed.\r\n071045 GMT jan 91\004' >> feed
    $ out/wiresplit feed
    wiresplit: set aside byn0177 4 spo 80 (offset 0, 40 bytes): nothing confirms where its text ends
    Story byn0178 (offset 40, 70 bytes)
    Priority: 2
    Category: pol
    Keywords: Bonn-Budget
    Words:    3
    Trailer:  071045 GMT jan 91
    Lost:     ETX

        The budget passed.

Stories go to standard output, and a line about each fragment goes to standard error. An offset is a
position in the feed, in bytes from 0. `Lost` names the control characters that a story was recovered
without. If you give no file, or `-`, the command reads standard input.

There are three options:

- `--damaged` writes the fragments in place of the stories, so that you can read them.
- `--missing` writes the messages to ask for again in place of the stories. It can't be used with
  `--damaged`.
- `--json` writes any of these for another program to read, with one object on each line.

For the feed above, there's one message to ask for:

    $ out/wiresplit --missing feed
    wiresplit: set aside byn0177 4 spo 80 (offset 0, 40 bytes): nothing confirms where its text ends
    byn0177 (round 1): damaged, priority 4, spo, offset 0

The command exits with 0 if nothing was set aside, and with 1 if something was.

## How far you can trust it

It's proved, for every feed, that a story is one unbroken run of it with no second standard header,
that its fields come from its own header, and that every byte is accounted for. It's also proved that
an intact story comes through whatever damage surrounds it, unless it holds what looks like another
message or has unusual line ends. That damaged stories are recovered, and that everything is written
out in order, is only tested. The last section has the full lists.

The command can only judge the bytes that arrived, so keep these in mind:

- An intact story is set aside if it has what looks like a header or a time stamp in the wrong place,
  as in "Flight MH370 8 Mar 2014". A resend will be set aside too, so read it with `--damaged`.
- Two stories can still be joined, as when the line drops everything from the middle of one to the
  middle of the next.
- `--missing` can overlook a loss, for example when the agency starts its numbers again at midnight.

The rest of this page has the exact rules, and then all of the known limits.

## What it reads

A message has four *framing* characters, SOH, STX, ETX and EOT, around its header, text and trailer:

    SOH  byn0178 2 pol 195 optional information  CR LF
         keywords  CR LF
    STX  text
    ETX  071045 GMT jan 91
    EOT

The header has a source (1 to 3 letters), a message number (3 or 4 digits), a priority (1 to 6,
where 1 is the most urgent), a category (1 to 3 letters) and a word count (1 to 4 digits). The
keyword line may be blank. The trailer's time stamp, or just its zone, may be missing.

A header's line may end with CR, LF or CR LF. A story is set aside if its first line lost all of its
line end, or if it has words on a third. White space alone isn't optional information. After the first
line, NUL, SYN and DEL count as white space, so they're only kept inside the keywords.

The command leaves out agency variations, such as other priority codes, other field sizes, and extra
or missing header lines. Such messages are set aside, but see Limits. It doesn't explain category
codes, act on typesetting codes, or split the keyword line, which agencies separate differently.

### Characters

Each field, text and fragment is read by itself, in every output. A *stray* byte is one that belongs
to no valid UTF-8 character. A text with none is read as UTF-8. So is one that has more valid
characters of two or more bytes than it has stray bytes, with each stray byte as Latin-1. For example,
`Z\303\274rich, Gen\303\250ve, caf\303` gives "Zürich, Genève, cafÃ". Otherwise, also in a tie, all
of it is read as Latin-1.

### What's passed over

A *gap* runs from the feed's start, or from just after an EOT, to the next SOH or the feed's end. It's
passed over if it has only filler (NUL, SYN, DEL, space, tab, CR and LF), or has one of these signals
from a telex carrier, with any filler before, between and after:

- `NNNN` alone.
- `ZCZC` and its routing.
- `NNNN`, and then `ZCZC` and its routing.

The routing is the rest of the gap, in any form and of any length. Such a gap isn't reported, isn't
written by `--damaged` and doesn't affect the exit code, though offsets count its bytes. Any other
text, such as `nnnn` or `NNNN NNNN`, is set aside.

A message that lost its SOH lies in the gap after its `ZCZC`, and mustn't vanish as routing. So a gap
isn't passed over if it has STX, ETX, EOT, or the shape of a standard or an agency's header. A time
stamp alone is no sign of a message.

Inside a message these letters mean nothing special. So if a story lost its EOT, the signals after it
are part of its trailer.

## How it recovers

The feed is cut before each SOH, after each EOT, and before anything shaped like a header, even in
the middle of a line. Then each piece is judged:

| A story that lost | is recovered if |
|-|-|
| EOT | its ETX is followed by a trailer and the next SOH, or by no more than a time stamp |
| ETX | its text ends with a time stamp that has no digit just before it, and then comes EOT or the next SOH |
| SOH | its header comes first in the feed, or follows EOT, ETX, or ETX and a time stamp that ends within 50 bytes after that ETX |
| STX | never, since its first line of text could be taken for its keywords |

So if ETX, EOT and SOH are all lost between two stories, both are set aside.

The shape of a standard header sets a story aside if it's in that story's header or text. If it's in
the trailer, the feed is cut there, and what's before the cut is judged as any story that lost its EOT.
A message number alone, as in "corrects byn0178", does no harm.

A story is also set aside if it holds an *agency's header*, such as `a002 u pol 4`. That's letters and
2 or more digits, and then, each after a space, one letter or digit, letters, and digits. In the
story's header or its trailer, that shape always counts. In its text, it counts just when the letters
before the number end with the story's own source, in the same case. So "CAC40 a perdu 2%" is prose in
a story from `afp`.

A story that goes on after a time stamp in its header or its text is set aside too, unless the stamp is
prose. It's prose if the story has its ETX, a space stands just before the stamp, and more than filler
stands before that on its line, as in "Embargo until 071200 GMT jan 91". A line begins after SOH, STX,
CR or LF. Every other stamp counts.

## What to ask for again

`--missing` writes a list like this, or nothing if it's empty. Every fragment is still reported on
standard error, even one that was replaced.

    byn0179-byn0181 (round 1): not seen
    byn0182 (round 1): damaged, priority 1, pol, offset 412
    byn0002 (round 2): not seen

Every story has a number. A fragment has one just if it begins with SOH and the shape of a standard
header, with any digit as its priority. Numbers with the same source, in the same case, and the same
count of digits form a *series*.

Agencies start counting again at midnight or when the digits run out, so a series has *rounds*. Its
first number begins round 1. Each later one is compared with the highest so far in the newest round:

1. If it's 20 or less, and more than 100 below that highest, it begins a new round.
2. If it's more than 100 above that highest, and at most 100 either side of the highest so far in the
   round before, it belongs to the round before.
3. Otherwise it belongs to the newest round.

A round *covers* its lowest number through its highest. Every round but the first also reaches down
to 1. Every round but the last also reaches up to 999 if its highest is 980 or more, or with four
digits, to 9999 from 9980.

A fragment is *replaced* if its round has a story with the same number, priority and category, in the
same case, before or after it. A covered number is **damaged** if it has a fragment that isn't
replaced, and the line describes the first of those. It's **not seen** if it has no story and no
fragment, and consecutive ones share a line. The list is in order of series, as they first appear,
then of round, and then of number.

## JSON and exit codes

With `--json`, a story has `offset`, `length`, `source`, `number`, `priority`, `category`, `keywords`,
`word_count`, `information`, `trailer`, `lost` and `text`. A fragment has `offset`, `length`, `damage`
and `content`. A line of `--missing` has `source`, `round`, `first`, `last` and `status`, which is
`not_seen` or `damaged`. A damaged one also has `priority`, `category` and `offset`.

| The exit code is | if |
|-|-|
| 0 | nothing was set aside, or with `--missing`, nothing is listed and every fragment has a number |
| 1 | something was set aside, or with `--missing`, something is listed or a fragment has no number |
| 2 | an option is wrong, or the feed can't be read |
| 3 | standard output couldn't be written |
| 141 | the output's reader went away, as with `head`, and the command ended quietly |

If standard error can't be written, the code is the same, and `--damaged` gives the lost positions.

## Limits

The command holds the whole feed in memory. Of the captures of 100 MB that were tried, the slowest took
25 seconds, mostly to report 9 million fragments. The most memory was about 1.3 GB, to write one text
of control characters in JSON.

### What's set aside needlessly

Some damage leaves, byte for byte, a well-formed message. So a story is set aside, even if it's intact
and the likeness is by chance, in these three cases:

- It has the shape of a standard header, as in "MH370 3 Mar 2014". If that's in its trailer, what's
  before it may still be recovered, as a story that lost its EOT.
- It has the shape of an agency's header where that counts, as with the keywords "U21 A team 2", or
  "l'A320 a fait 12 vols" in a story from `A`.
- It goes on after a stamp that counts, as in "1250000 Jan 2026" or "Sent (071200 GMT jan 27) today".

These are set aside too, and reported:

- A gap is set aside if its routing has a header's shape by chance, as in `ZCZC WLA123 p bonn 12` or
  `ZCZC WLA123 7 Jan 2027`. A carrier that always has that form causes reports for every message.
- Less is recovered on a carrier's feed. A story that lost its SOH after `ZCZC` is set aside. So is one
  that lost its EOT, if it's the last and `NNNN` follows, or if the signals take its trailer over 50
  bytes.
- A story that lost its ETX is set aside if its text really ended with a digit, as in
  `2-1071045 GMT jan 91`, since that can't be told from a figure such as "3120000 May 26".
- A story with keywords is set aside if its header's lines end with LF and then CR, or if they end with
  a teleprinter's CR CR LF and lost every LF. The keywords are then taken for a third line.
- A story with optional information and no keywords is set aside if its header's lines end with a lone
  CR, since keywords could have run into the information.

### What isn't noticed

In these cases the output can be wrong with no report:

- What's left of a message after a `ZCZC` is passed over as routing if it has none of its four framing
  characters, and its header is garbled or was cut off before its word count.
- Two stories can be joined where four framing characters in a row are lost, the first story has no
  stamp that counts, and the second header is garbled, or is an agency's own with another source. A
  header that varies beyond the shape of an agency's is as good as garbled.
- If EOT, SOH, STX and ETX are lost, a very short story with a garbled header can end up in the
  trailer before it.
- A story that lost its SOH has a wrong source if the capture began inside it, or if a stray letter
  or a separator came just before it, as in `jan 91 ZZa002`. The source that was read is the one that
  an agency's header in its text is compared with.
- A dropout that removes a run of bytes, from inside one story to inside a later one, leaves a
  well-formed message, so the two are written as one.
- A header with an extra line that also loses a line break is read as two lines, with wrong keywords.
  So is one with a blank keyword line and an LF only after its third line, as in `\r\rBy Jane Doe\r\n`.
- Any byte before the STX other than white space, NUL, SYN or DEL counts as a word, even another control
  character. If the first line lost its line break, that byte is written as the keywords.
- If a text ends with a time stamp of its own, has no trailer and lost its ETX, that stamp is written
  as the trailer, unless a digit stands just before it. So "Exports 120000 May 26" becomes "Exports ",
  and "Exports 3.120000 May 26" becomes "Exports 3.".
- UTF-8 with at least as many stray bytes as characters of two or more bytes has all of those garbled,
  as in "ZÃ¼rich cafÃ". Rare Latin-1 is read as UTF-8, if it's valid as that or meets the rule by
  chance, as with "É" before a no-break space and no other accent.
- Other character sets are misread. The listing shows Windows-1252's euro sign and quotes as U+FFFD.
- Keywords of 1 to 3 digits are read as part of the word count if they ran into it, and a teleprinter's
  CR CR LF follows, even after spaces.

### Where the list is wrong

The numbers can't always settle what was sent. The list misses a loss in these cases:

- It's before the first round's lowest number, after the last round's highest, or after the highest of
  a round that stopped short of 980 (or 9980), as most do at midnight. Or it's a round's number 0, or
  in a series or a round of which nothing arrived. A fragment with no number there still makes the
  exit code 1.
- A restart isn't noticed, because all that arrives after it is above 20, or at most 100 below the
  highest, as with an agency that sends up to 101 messages a day. Two days then share a round, and
  one's story hides the other's loss, or replaces its fragment.
- A dropout soon after a restart ends near the highest of the round before, as in 300, 001, 250.
  Rule 2 takes 250 and what follows for resends, so 002 to 249 aren't listed, nor is a later loss
  whose number arrived the day before.
- A resend from an earlier round doesn't meet rule 2, and so stands in for the newest round's message
  with that number.
- A late resend begins a false round, as in 300, 005, 301, and so hides the loss of the next day's 005.
- Another message has the lost one's number, since the agency used it twice, as for two parts of a
  story, or a digit was garbled.

And it asks for too much in these:

- A late resend of a number up to 20 begins a false round, as in 300, 005, 301. That asks for 001 to
  004, and the fragment that 005 was sent to replace stays listed.
- A resend from an earlier round doesn't meet rule 2, as in 300, 001, 150. That asks for 002 to 149,
  which may not have been sent yet, and its own round still lacks it.
- A resend from before the capture began, or a garbled digit, stretches a round to reach it.
- An agency restarts at midnight from 980 or more (or 9980), restarts above 1, skips numbers, or
  sends this feed only some of them.
- A resend has another priority or category than its fragment, or the fragment's were garbled.
- A story has a wrong source (see above), or lost a digit, so its own series lacks it.

## What's proved, and what's tested

The proofs are about the bytes that arrived, and can't tell what was sent. So all that's under Limits
can still happen.

This is proved of how any feed is split into pieces:

- **A story has no sign of a second message.** It's one unbroken run of the feed. It has SOH, STX, ETX
  and EOT once each and in their places, apart from those marked as lost. It holds no second header of
  the standard shape, and no agency's header where one counts. Its text runs from its STX to its ETX,
  or to a time stamp if the ETX was lost. Only filler comes between a stamp that counts and the ETX,
  or the story's end if the ETX was lost. Its trailer has at most 50 bytes, apart from filler at its
  ends.
- **No run of digits is cut.** A story's text never ends between two digits.
- **Confirmed edges.** Apart from filler, a story with no SOH comes first in the feed, or follows EOT,
  ETX, or ETX and a time stamp. One with no EOT is followed by an SOH, or has no more than a time stamp
  for its trailer.
- **Intact stories come through,** with all their fields and text, whatever surrounds them, apart from
  the first three cases under Limits. Intact means all four control characters, a trailer
  of up to 50 bytes, and a header as described above, whose lines end with CR, LF or CR LF, with
  any filler before its STX. If the keyword line is blank or has only filler, the line before it has to
  end with LF or CR LF. A lone CR will do there only if there's no optional information, which white
  space alone isn't, and the blank line ends with CR or CR LF.
- **Its own fields.** A story's source, number, priority, category, word count and optional
  information come from its own first line. Its keywords are what lies between that line and its STX.
  The information loses only the white space at its ends, and the keywords lose just that and any NUL,
  SYN or DEL there. Both are read as Characters says.
- **Every byte is accounted for.** Each is in exactly one story, fragment, run of filler or gap of
  signals. Only the seven filler characters are taken for filler.
- **Signals are passed over.** A gap that has a carrier's signals, as described above, is taken for
  signals whatever surrounds it, unless it has a framing character or the shape of a standard or an
  agency's header. Nothing else is taken for signals.

This is proved of the entry that's made for one story or fragment:

- **Entries are whole.** A JSON line has the position, and all of a story's header fields, trailer and
  text, or all of a fragment. The listing leaves out no character of those, other than spaces and line
  breaks in a text or a fragment, and changes no printable ASCII.
- **Characters are read by the rule above.** Valid UTF-8 is unchanged. In anything else, each byte is
  either kept in its UTF-8 character or read as Latin-1, as that rule says, so none is dropped.

This is proved of each step of `--missing`:

- **Numbers and rounds.** Every story has a number, and a fragment has one just as described above.
  Its source, number, priority and category are those that it opens with. Adding it puts it in its own
  series, in the round that the three rules give, and changes no other round.
- **A round's list has every loss that the round covers, and nothing else.** A loss is a number that
  has no story in that round, or has a fragment there that isn't replaced. The list ascends, and has
  no number twice. A damaged number comes with its first such fragment. A run that wasn't seen has no
  story or fragment in it, and is as long as it can be.

This is proved of the whole command:

- **No crash.** It never panics, from reading its options to writing its output, though it can run out
  of memory. Finding each piece and formatting its entry always end.

These things are only tested:

- The command writes each entry out, in order and in full, reports each fragment and no signals on
  standard error, and gives the exit codes above. Nothing in a feed can pose as an entry.
- The listing has its layout and shows other characters safely, and both outputs have the lost marks
  and the reason for damage.
- The damaged stories in the table are recovered. One that lost its ETX has all its text, and needs EOT
  or SOH after its stamp. One that lost its SOH after a stamp needs that to end within 50 bytes of the
  ETX.
- `--missing` adds every piece, and writes every round's list in the order and the form given above.
- A story is set aside if its keywords ran into its first line, if its header has words on a third
  line, or if it has an agency's variation.
- A gap with only filler is passed over.
- Awkward feeds don't make the command slow.

The tests compare the splitter with a model of a noisy line, and try all 65,536 ways for two
neighboring stories to lose their framing and header line breaks. They compare `--missing` with a slow
model. The scripts in test/ run the built command on large and awkward feeds, of up to about 100 MB. To
check it all, run `stet prove --thorough` and then `stet test --thorough --scripts`.
