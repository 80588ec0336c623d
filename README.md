# setlist

Finds a song in a band's catalog for each slot of a plan. No song is played twice, no two in a row
are in the same key, and the total with gaps is within the booking's window.

    stet release -o out/setlist
    out/setlist example/songs.csv example/friday.plan

```
#  Slot      Song                  Key  Tempo  Energy  Singer  Length  Starts   Ends
1  opener    Mr. Brightside        Db     148  high    Marcus    3:45    0:00   3:45
2  second    Walking on Sunshine   Bb     110  high    Dana      4:00    4:05   8:05
3  third     Valerie               Eb     106  medium  Dana      3:40    8:25  12:05
4  slow one  At Last               F       87  low     Dana      3:00   12:25  15:25
5  build     Long Train Runnin'    Gm     117  medium  Marcus    3:30   15:45  19:15
6  sixth     Ain't No Sunshine     Am      78  low     Marcus    2:10   19:35  21:45
7  peak      Johnny B. Goode       Bb     168  high    Marcus    2:45   22:05  24:50
8  closer    Don't Stop Believin'  E      119  high    Dana      4:10   25:10  29:20

Total 29:20, with 7 gaps of 0:20. The window is 28:00 to 30:00.
```

The same files always give the same setlist. Add `--seed 2`, or any other number, to shuffle again.

## The catalog
A CSV file with a header row, such as [example/songs.csv](example/songs.csv). The columns may be in
any order, and others are ignored.

| Column | Holds |
|-|-|
| title | The song's name, which no other row may have |
| key | Such as `G`, `F#`, `Bb`, `C#m` or `A minor`. C# and Db are the same key, and A and Am aren't |
| tempo | Whole beats a minute |
| duration | `m:ss` or `h:mm:ss`, as every time is written. None may be over 24 hours |
| energy | `low`, `medium` or `high` |
| singer | Who leads it, or blank |
| tags | Separated by `;` or `,`. This column may be left out |

## The plan
```
# Friday, first set
window: 28:00 to 30:00
gap: 0:20

opener: tempo >= 140 and energy = "high"
second: energy >= "medium" and singer = "Dana"
third: any
slow one: tag = "ballad"
build: tag in ("soul", "funk") and duration < "4:00"
sixth: any
peak: energy = "high"
closer: tag = "singalong"
```
`window` includes both of its ends. `gap` is the time between songs, and is 0:00 if it's left out.
Every other line is a slot, in playing order: any name, a colon, and `any` or a condition.

A condition compares fields with values, and joins those with `and`, `or`, `not` and parentheses.
Every value but a tempo goes in quotes, and case doesn't matter.

| Fields | Comparisons |
|-|-|
| all | `=`, `!=`, `in (…)`, `not in (…)`. Only these apply to `key` |
| `tempo`, `duration`, `energy` | `<`, `<=`, `>`, `>=` |
| `title`, `singer`, `tag` | `contains`, `starts_with`, `like` (with `%` and `_`) |

`tag = "x"` means that the song has that tag, and `tag != "x"` that it doesn't.

## When there's no setlist
It names the slot that no song fits, the slots that have too few songs between them, the slots that
can't change key, or the window. With the opener above changed to a fast ballad:

```
No setlist: no song meets this slot's condition.
  slot 1 (opener): tempo >= 140 and tag = "ballad"
The catalog has 20 songs.
  tempo >= 140 leaves 4
  tag = "ballad" leaves 0
```

The exit code is 0 for a setlist, 1 if there's none, 2 for a mistake in the files or arguments, and
3 if the output couldn't be written.

The search never gives up, so "no setlist" means that there is none. Hundreds of songs and 60 slots
usually take under a second. A window of a second or so, near the shortest or longest possible set,
has taken several seconds, and a contrived plan could take far longer.

## What's proved and what's tested
**Checked on every run,** by a check that's proved to accept exactly the setlists that keep these
rules: each song meets its slot's condition, no title is repeated, no two neighbors have the same
key, and the total with gaps is within the window. A setlist that failed it would stop the program
and not be printed.

**Proved:** the songs come from the catalog. Each one starts one gap after the last one ends, and the
last ends within the window. A slot is only said to have no song if none meets its condition.

**Only tested:** reading the files, what a condition means, which spellings are the same key or
title, and the printed text. So are that a setlist is found whenever there is one, and that the
other reasons for a refusal are true. Those two are compared with trying every setlist, on thousands
of small plans.
