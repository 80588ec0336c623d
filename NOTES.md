# Notes

## Rules that must always hold
1. Every slot gets one song from my catalog, and that song meets the slot's condition.
2. We never play a song twice in a night, in whichever sets, and whichever of the marks in README.md I typed.
3. We never play two songs in a row in the same key. Songs on either side of a break aren't in a row, but where a set runs straight on, its first song and the one before it are.
4. Every set, with the gaps between its songs, is within its window, and the night, with its breaks, is within its own.
5. The running times that are printed add up.
6. I'm never told that there's no setlist, or no night, when there is one. When there's none, the slot, set or rule that's blamed really is in the way.
7. A song has every tag that I wrote in its tags cell, so it never gets a slot that rules one of them out.
8. Nothing is lost without a word to a line like `#2: …` in my plan, or to two ditto marks in a column of my catalog.
9. A set runs straight on only where my plan says so, with `break: 0:00`.

## Other rules
Neither SPEC.md nor README.md gives these.

### Both files
- A line of the plan, or a line in a cell, ends with LF, CR LF or CR. A row of the catalog can't end with a lone CR.
- Titles, singers and tags are compared as they read. Any run of spaces counts as one, invisible characters are ignored, and case is ignored by Unicode's rules, so `ß` is `ss` and takes two `_` in a `like` pattern. Punctuation counts, so "Don't Stop" and "Dont Stop" are two songs.
- Tabs and no-break spaces count as spaces in a line like `#2: …`, and beside a line break in a cell, unless the tab is the catalog's separator and the cell is being checked for ditto marks.
- A key isn't the same as its relative minor, so C and Am may be neighbors. The key `AM` is refused, since it could be major or minor.

### The catalog
- It's UTF-8, separated by commas, semicolons, tabs or bars. Two columns may share a name only if it's one that's ignored.
- Rows of blank cells are skipped, even above the header. Ditto marks are looked for in those and in the header too, and are reported at the line where the first one's row starts.
- Ballad is a tag like any other, and not a tempo.

### The plan
- A line may be indented. A `#` later in a line starts no comment, since it may be a sharp. The digits in a line like `#2: …` are 0 to 9.
- Slots may share a name, but can't be called `window` or `gap`, or in a plan with sets, `break`.
- A set that lacks a window or a slot is reported at its own `[…]` line, and a missing break at the `[…]` line of the set after it.
- A `break` above the first set is allowed even if no set uses it.
- `[Set 1]` and `[Set  1]` are two names, since only case and outer spaces are ignored in a set's name.
- A comparison has its field on the left, where `^tempo` is read as `tempo`, and a value on the right. A value that the field can't have, such as `energy = "hgih"`, is a mistake in the plan.
- A title, singer or tag that the plan names with `=`, `!=`, `in` or `not in`, and that no song has, gets a warning, and the search goes on. A piece or a pattern gets none.

### Refusals
- A set gets only the first reason that applies, in this order: a slot with no song, slots with too few, too long or too short, keys, a window that no total falls in, and keys and window together.
- Leaving a set out, to see whether it's to blame, doesn't put the sets on either side of it in a row.
- The "leaves" counts follow the parts that `and` joins, where it has a space on each side, and stop at the first that leaves no song.
- A refusal for keys shows up to five titles for each key, and counts the rest.
- Only the setlist goes to standard output. Refusals and warnings go to standard error.
