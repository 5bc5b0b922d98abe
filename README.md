# wiresplit

Splits a captured IPTC 7901 news feed into stories, each with its priority, category and keywords.
Where the line dropped control characters, it recovers the stories that it can be sure of, and sets
the rest aside with their positions.

## Running it

Build it with `stet release -o out/wiresplit`.

    out/wiresplit [--json] [--damaged] [FILE]

It reads standard input if FILE is missing or `-`, and holds the whole feed in memory. Here the
first story was cut off, and the second lost its ETX:

    $ printf '\001byn0177 4 spo 80\r\nTennis\r\n\002Graf won the' > feed
    $ printf '\001byn0178 2 pol 3\r\nBonn-Budget\r\n\002The budget passed.\r\n071045 GMT jan 91\004' >> feed
    $ out/wiresplit feed
    wiresplit: set aside byn0177 4 spo 80 (offset 0, 40 bytes): nothing confirms where its text ends
    Story byn0178 (offset 40, 70 bytes)
    Priority: 2
    Category: pol
    Keywords: Bonn-Budget
    Words:    3
    Trailer:  071045 GMT jan 91
    Lost:     ETX

        The budget passed.

Stories go to standard output, and a line about each fragment goes to standard error. Offsets count
bytes from 0. `Lost` names the control characters that a story was recovered without.

- `--damaged` writes the fragments in place of the stories, so that you can read them.
- `--json` writes one object on each line. A story has `offset`, `length`, `source`, `number`,
  `priority`, `category`, `keywords`, `word_count`, `information`, `trailer`, `lost` and `text`. A
  fragment has `offset`, `length`, `damage` and `content`.

It exits with 0 if nothing was set aside, 1 if something was, 2 for a wrong option or a feed that
can't be read, and 3 if the output couldn't be written.

## What it reads

    SOH  byn0178 2 pol 195 optional information  CR LF
         keywords  CR LF
    STX  text
    ETX  071045 GMT jan 91
    EOT

The header has a source (1 to 3 letters), a message number (3 or 4 digits), a priority (1 to 6,
where 1 is the most urgent), a category (1 to 3 letters) and a word count (1 to 4 digits). The
keyword line may be blank. The trailer's time stamp, or just its zone, may be missing.

Left out: agency variations, such as other priority codes, other field sizes, and extra or missing
header lines (such messages are set aside); the meanings of category codes; splitting the keyword
line, since agencies separate keywords differently; typesetting codes; and character sets other
than UTF-8 and Latin-1.

## How it recovers

The feed is cut before each SOH, after each EOT, and before anything shaped like a header, even in
the middle of a line. Then each piece is judged:

| A story that lost | is recovered if |
|-|-|
| EOT | no more than a trailer follows its ETX |
| ETX | its text ends with a time stamp, and then comes EOT or the next SOH |
| SOH | its header comes first in the feed, or follows EOT, ETX, or ETX and a time stamp |
| STX | never, since its first line of text could be taken for its keywords |

So if ETX, EOT and SOH are all lost between two stories, both are set aside.

**Two limits.** A story that quotes a whole header, or goes on after a time stamp, looks like two
stories run together, and is set aside even if it's intact. And the clues are printable text, so a
dropout that removes a trailer and the next header along with their control characters isn't noticed.

## What's proved, and what's tested

Proved, for every feed:

- The bytes taken as a story's text are one unbroken run after an STX, with no SOH, STX, ETX or EOT
  and nothing shaped like a header among them. So they never run into a message whose header fields
  arrived. Unless the story is marked as having lost its ETX, they run all the way to one.
- A message with all four control characters, a readable header and a trailer of up to 50 bytes is
  taken as a story with all its text, whatever surrounds it, unless it quotes a header or a stamp.
- The pieces cover the feed with no gap or overlap, and only idle bytes are classed as filler.
- Splitting always ends, and never crashes.

Only tested: reading the header's values, finding time stamps, which damaged stories are recovered
and that their text is complete, decoding characters, and the output. The tests compare the splitter
with a model of a noisy line, try all 65,536 ways for two neighboring stories to lose their framing
and header line breaks, and run the built command on a noisy feed of 20,000 stories.
