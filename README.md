# setlist

setlist is a command for the leader of a cover band. You keep your songs in a spreadsheet, and
before a gig you write a plan of slots, such as a fast opener, a ballad and a singalong to close. It
finds a song for each slot, so that no song is played twice, no two in a row are in the same key,
and the running time is within the booking's window. If that can't be done, it tells you what's in
the way. A plan may be for one set, or for [a whole night](#a-night-of-sets).

To try it, you need Stet's `stet` command. In this folder, build the program, and then give it
[a catalog](#the-catalog) and [a plan](#the-plan):

    stet release -o out/setlist
    out/setlist example/songs.csv example/friday.plan

It prints the setlist with its running times:

```
#  Slot      Song                  Key  Tempo  Energy  Singer  Length  Starts   Ends
1  opener    Mr. Brightside        Db     148  high    Marcus    3:45    0:00   3:45
2  second    Walking on Sunshine   Bb     110  high    Dana      4:00    4:05   8:05
3  third     Valerie               Eb     106  medium  Dana      3:40    8:25  12:05
4  slow one  At Last               F       87  low     Dana      3:00   12:25  15:25
5  build     Long Train Runnin'    Gm     117  medium  Marcus    3:30   15:45  19:15
6  sixth     Ain't No Sunshine     Am      78  low     Marcus    2:10   19:35  21:45
7  peak      Johnny B. Goode       Bb     168  high    Marcus    2:45   22:05  24:50
8  closer    Don't Stop Believin'  E      119  high    Dana      4:10   25:10  29:20

Total 29:20, with 7 gaps of 0:20. The window is 28:00 to 30:00.
```

The same files always give the same setlist. Add `--seed 2`, or any other number, to shuffle again.

## The catalog
The catalog is a CSV file with a header row, such as [example/songs.csv](example/songs.csv). The
columns may be in any order and their headings in any case. Other columns are ignored.

| Column | Holds |
|-|-|
| title | The song's name, which no other row may have |
| key | Such as `G`, `F#`, `Bb`, `C#m` or `A minor`. C# and Db are the same key, and A and Am aren't. A key written `a` is A major |
| tempo | Whole beats a minute |
| duration | `m:ss` or `h:mm:ss`, as every time is written. None may be over 24 hours |
| energy | `low`, `medium` or `high` |
| singer | Who leads it, or blank |
| tags, or tag | Separated by `;`, `,` or a line break, but not by a space. This column may be left out, but there can't be two |

In a title, a key or a singer, a run of line breaks, with any spaces beside it, is read and printed
as one space.

Ditto marks aren't read, since to CSV a `"` on two rows makes one cell of all that's between them.
So a cell in any column is a mistake if it holds a line break and, spaces aside, has the catalog's
separator at one end, and the separator or a line break at the other. That goes for a cell that was
meant too, such as tags on several lines that both start and end with a comma.

In a title, a singer or a tag, the marks in each row below count as the same, in the catalog and in
every comparison. So a catalog with both `Don´t Stop` and `Don't Stop` is refused. Names are printed
as they were typed.

| Read as | Marks |
|-|-|
| an apostrophe | `'` `‘` `’` `ʼ` `´` and the backtick |
| a double quote | `"` `“` `”` `„` |
| a hyphen | `-` `‐` `‑` `‒` `–` `—` `―` (U+2010 to U+2015) and the minus sign `−` (U+2212) |
| three dots | `...` `…` |

## The plan
The plan is a text file. This is [example/friday.plan](example/friday.plan):

```
# Friday, first set
window: 28:00 to 30:00
gap: 0:20

opener: tempo >= 140 and energy = "high"
second: energy >= "medium" and singer = "Dana"
third: any
slow one: tag = "ballad"
build: tag in ("soul", "funk") and duration < "4:00"
sixth: any
peak: energy = "high"
closer: tag = "singalong"
```
`window` includes both of its ends. `gap` is the time between songs, and is 0:00 if it's left out.
Every other line, unless it's blank or a comment, is a slot, in playing order: a name, a colon, and
`any` or a condition.

A line that starts with `#` is a comment, so a slot's name can't start with one. A line with `#`,
then at once digits, then any spaces and a colon, such as `#2: any`, is refused, since it could be
either. Write `2: any` for a slot, or `# 2: any` for a comment. Only that form is caught:
`#opener: any` and `#2nd: any` are comments, and are left out with no warning.

A condition compares fields with values, and joins those with `and`, `or`, `not` and parentheses.
Every value but a tempo goes in quotes, and case doesn't matter.

| Fields | Comparisons |
|-|-|
| all | `=`, `!=`, `in (…)`, `not in (…)`. Only these apply to `key` |
| `tempo`, `duration`, `energy` | `<`, `<=`, `>`, `>=` |
| `title`, `singer`, `tag` | `contains`, `starts_with`, `like` (with `%` and `_`) |

`tag = "x"` means that the song has that tag, and `tag != "x"` that it doesn't.

With `=`, `!=`, `in` and `not in`, spaces of any kind at either end of a title, singer or tag are
ignored, so `singer = " "` is `singer = ""`. With `contains`, `starts_with` and `like` they count,
so `starts_with "love "` leaves out Lovely Day.

## A night of sets
One plan can cover several sets, as [example/saturday.plan](example/saturday.plan) does:

```
# Saturday, two sets
window: 45:00 to 50:00
gap: 0:20
break: 20:00

[Early]
window: 13:00 to 15:00
opener: tempo >= 140
second: singer = "Dana"
slow one: tag = "ballad"
closer: tag = "singalong"

[Late]
window: 11:00 to 13:00
gap: 0:10
opener: energy = "high"
slow one: tag = "ballad"
closer: tag = "singalong"
```
A line that starts with `[` and ends with `]` begins a set, and names it. No two sets may have the
same name, whatever its case. Each set needs a window and a slot, and keeps the rules of a lone set.
No song is played twice in the night, but songs on either side of a break may share a key.

Only these settings may come above the first set:

| Setting | Above the first set | In a set |
|-|-|-|
| `window` | For the night, from first note to last, with the breaks. It may be left out | For that set |
| `gap` | For each set that gives none | For that set |
| `break` | After each set that gives none, but the last | After that set, with no gap beside it. The last set can't have one |

A `break` has to be given between two sets, even if it's [0:00](#running-straight-on). `--seed`
shuffles the whole night.

    out/setlist example/songs.csv example/saturday.plan

```
Early (0:00 to 13:30)
#  Slot      Song             Key  Tempo  Energy  Singer  Length  Starts   Ends
1  opener    Johnny B. Goode  Bb     168  high    Marcus    2:45    0:00   2:45
2  second    I Will Survive   Am     117  high    Dana      3:20    3:05   6:25
3  slow one  At Last          F       87  low     Dana      3:00    6:45   9:45
4  closer    Sweet Caroline   B      127  medium  Marcus    3:25   10:05  13:30

Total 13:30, with 3 gaps of 0:20. The window is 13:00 to 15:00.

Late (33:30 to 46:05)
#  Slot      Song               Key  Tempo  Energy  Singer  Length  Starts   Ends
1  opener    Proud Mary         D      171  high    Dana      4:55    0:00   4:55
2  slow one  Wonderful Tonight  G       95  low     Marcus    3:45    5:05   8:50
3  closer    September          A      126  high    Dana      3:35    9:00  12:35

Total 12:35, with 2 gaps of 0:10. The window is 11:00 to 13:00.

The night runs 46:05, with 20:00 of breaks. The window is 45:00 to 50:00.
```

### Running straight on
One set can follow another with no stop, as in [example/wedding.plan](example/wedding.plan):

```
# A wedding, with no stop after the first dance
gap: 0:20

[First dance]
window: 2:30 to 3:30
song: title = "At Last"
break: 0:00

[Party]
window: 7:00 to 8:00
opener: tempo >= 140
closer: tag = "singalong"
```
`break: 0:00` means that there's no break: the next set's first song starts the second that this
set's last song ends, with no gap. Those two songs are in a row, so **they can't be in the same
key.**

Like any break, it may go in a set or above the first one, and a set's own wins. Several sets may
run on, one after another, and each keeps its own window, gap and table. A set that runs on says so
in its first line. If the night's breaks come to 0:00, the last line leaves them out.

    out/setlist example/songs.csv example/wedding.plan

```
First dance (0:00 to 3:00)
#  Slot  Song     Key  Tempo  Energy  Singer  Length  Starts  Ends
1  song  At Last  F       87  low     Dana      3:00    0:00  3:00

Total 3:00. The window is 2:30 to 3:30.

Party (3:00 to 10:15, straight on)
#  Slot    Song                  Key  Tempo  Energy  Singer  Length  Starts  Ends
1  opener  Johnny B. Goode       Bb     168  high    Marcus    2:45    0:00  2:45
2  closer  Don't Stop Believin'  E      119  high    Dana      4:10    3:05  7:15

Total 7:15, with 1 gap of 0:20. The window is 7:00 to 8:00.

The night runs 10:15.
```

## When there's no setlist
The program names the slot that no song fits, the slots that have too few songs between them, the
slots that can't change key, or the window. If you change the first slot of example/friday.plan to
`opener: tempo >= 140 and tag = "ballad"`, it prints this:

```
No setlist: no song meets this slot's condition.
  slot 1 (opener): tempo >= 140 and tag = "ballad"
The catalog has 20 songs.
  tempo >= 140 leaves 4
  tag = "ballad" leaves 0
```

For a night, it gives the first of these reasons that applies:
1. A set is impossible by itself. The first such set gets its refusal, as in `No setlist for Late:`.
2. Slots of several sets have too few songs between them.
3. Some sets can't all be played, though they could without any one of them. If breaks between them
   would cure it, they'd have two songs in a row in the same key. Otherwise they'd repeat a song.
4. The night is too long or too short for its window, or the window is too narrow.

The exit code is 0 for a setlist, 1 if there's none, 2 for a mistake in the files or arguments, and
3 if the output couldn't be written.

## How long it takes
The search has no time limit and never gives up, so "no setlist" means that there is none. It
usually answers in under a second, whether the answer is yes or no. That goes for a set of 60 slots,
and for a night of up to four sets of 15 slots, from up to 500 songs and with windows a few minutes
wide. It holds with or without breaks, and even if the night's window leaves the sets no time to
spare, as when four sets of at least 45:00 have to be done in 3:45:00.

These can still take many seconds, or minutes, or longer:
- A window, for a set or the night, that's only a few seconds wide.
- A long set from a catalog that's nearly all in one key.
- A plan whose slots each list hundreds of titles.
- A night of dozens of sets. Hundreds can also take gigabytes of memory.
- A night that's only just possible or impossible, above all if:
  - it needs nearly all of the catalog's longest or shortest songs
  - it has a condition on nearly every slot, and few songs to spare
  - it has five or more sets, or sets of only five or six songs
  - the catalog's lengths are rounded to 30 or 60 seconds, but for 15 or more songs.

If you're kept waiting, stop it with Ctrl-C and try another `--seed`, which may find a setlist much
sooner if there is one. Otherwise widen the narrowest window by a minute or two, or loosen a
condition.

## What's proved and what's tested
In short, every setlist is checked against the rules before it's printed, and that check is proved.
It's also proved that "no setlist" is only said when there is none, and that the reason is true.
Reading the files, the meaning of a condition, the printed text and the speed are only tested.

The proofs start from the songs and the plan as they were read, and stop before the text is printed.
They take the program's word for whether a song meets a condition, and for which titles and keys are
the same. So a file or a condition that's misread can still give a wrong answer. Nor do they promise
an answer: the search may run for a very long time, and a check that fails stops the program with
exit code 101.

**These are checked on every run,** by checks that are proved:
- In a setlist, each song meets its slot's condition, no title is repeated, no two neighbors have
  the same key, and the total with gaps is within the window.
- In a night, each set keeps those rules, no title is in two sets, a set that runs straight on
  doesn't begin in the key that the one before ended in, and the total with breaks is within the
  night's window.
- Those two checks pass every setlist and night that keeps the rules.
- Parts of the search aren't proved, so what they find is checked before a refusal relies on it:
  that slots have too few songs, that no set can be shorter or longer, that sets can't share out the
  songs, or that some choice of songs is possible.
- When no song meets a slot, the last "leaves" count is 0.

**These are proved of a set,** with the help of those checks:
- Its songs come from the catalog. Each one starts one gap after the one before ends, and the last
  ends within the window.
- A catalog that's accepted has no title twice.
- "No setlist" is only said when no choice of the catalog's songs keeps the rules.
- The reason that's given is true, and so are the figures and songs that go with it:

| The reason | What's proved |
|-|-|
| No song meets a slot | None does. Each "leaves" count is of the songs that meet that part of the condition and the parts before it |
| Slots have too few songs | The songs that are listed are exactly the ones that those slots can have, each once, and they're fewer than the slots |
| Too long, or too short | Keys aside, the total that's given is exactly the shortest or longest that fills the slots, and it's past that end of the window |
| Slots can't change key | Keys and window aside, every slot can be filled. But the slots that are named always have two songs in a row in one key, and wouldn't if any one of them were left out. The songs that are grouped by key are exactly the ones that they can have |
| The window is too narrow | Keys aside, no set is within it, though one is shorter and one is longer |
| The keys and the window together | Some set fits the window and some set keeps the keys apart, but none does both |

**These are proved of a night,** in the same way:
- Its songs come from the catalog. Each set lasts as long as its songs and gaps, and starts one
  break after the one before ends. The last ends within the night's window.
- A set runs straight on just when the break before it is 0:00. That each set gets the break that
  the plan gives it is only tested.
- "No setlist" is only said when no choice of the catalog's songs keeps the night's rules.
- The reason that's given is true:

| The reason | What's proved |
|-|-|
| A set is impossible by itself | All that the table above says of its refusal |
| Slots of several sets have too few songs | The songs that are listed are exactly the ones that those slots can have, each once, and they're fewer than the slots |
| Sets can't all be played | The night's window aside, the sets that are named can't all be played, and could if any one of them were left out. Keys are blamed if breaks would let those sets be played, and otherwise a repeated song. They're listed in the plan's order |
| The night is too long, or too short | Some night keeps every other rule, and every such night is past that end of the window |
| The night's window is too narrow | No night that keeps every other rule is within it, though one is shorter and one is longer |

**These are only tested:**
- What a condition means, and where it's cut into parts, is compared with a model that shares no
  code with the program. The tests draw thousands of conditions, with every field and comparison.
- The printed text, which reason comes first, and that each of the slots with too few songs is
  needed for the trouble, are compared with a model that tries every choice of songs. The tests draw
  thousands of plans of up to 12 songs and 8 slots, and also try crowded slots on hundreds of songs.
- The same is done for nights of up to 4 sets and 10 songs, with and without breaks. That also
  covers which set is the first that's impossible, the words "straight on", and the total of the
  breaks.
- That the search ends, and that no check fails, is tested on those plans and on over a thousand
  large ones whose answers are known. These have up to 500 songs and 60 slots, with lengths that are
  exact, rounded or a mix. Many are only just possible, or miss by a second.
- Reading the files is tested on examples and on generated catalogs and plans. That covers each
  set's gap and break, which spellings are the same key or name, a song's tags, line breaks and
  spaces in names, ditto marks, and lines like `#2: any`.

## Changing the program
[src/README.md](src/README.md) maps the code and its tests, and says where to start reading.
[NOTES.md](NOTES.md) has the rules that must always hold, and the finer ones that aren't given here.
