# Notes

## Open questions about the spec
None.

## Rules that must always hold
1. Every slot gets one song from my catalog, and that song meets the slot's condition.
2. We never play a song twice in a night, in whichever sets, and whichever of the marks in README.md I typed.
3. We never play two songs in a row in the same key. Songs on either side of a break aren't in a row, but where a set runs straight on, its first song and the one before it are.
4. Every set, with the gaps between its songs, is within its window, and the night, with its breaks, is within its own.
5. The running times that are printed add up.
6. I'm never told that there's no setlist, or no night, when there is one.
7. When there's none, the slot, set or rule that's blamed really is in the way.
8. A song has every tag that I wrote in its tags cell, so it never gets a slot that rules one of them out.
9. A line like `#2: …` is never dropped from my plan without a word.
10. A set runs straight on only where my plan says so, with `break: 0:00`.
11. Two ditto marks in a column never lose a song without a word.

## Other rules
- Keys that sound alike are the same, so C# and Db can't be neighbors. A and Am are different keys, and so are C and Am.
- The same song is the same title as it reads, whatever its case, its style of quotes or dashes, and its extra spaces. "Don't Stop" and "Dont Stop" are two songs. A catalog that lists a title twice is refused.
- Energy is low, medium or high.
- Ballad is a tag like any other, and not a tempo.
- The search has no time limit, so that "no setlist" is always certain.
- A line of the plan may be indented, and ends with LF, CR LF or CR. A `#` later in a line starts no comment, since it may be a sharp.
- The digits in a line like `#2: …` are 0 to 9. Tabs and no-break spaces count as spaces, there and beside a line break in a cell.
- Slots may share a name, but can't be called `window` or `gap`, or in a plan with sets, `break`.
- A set that lacks a window or a slot is reported at its own `[…]` line, and a missing break at the `[…]` line of the set after it.
- A `break` above the first set is allowed even if no set uses it.
- `[Set 1]` and `[Set  1]` are two names, since only case and outer spaces are ignored in a set's name.
- A comparison has its field on the left and a value on the right. A value that the field can't have, such as `energy = "hgih"`, is a mistake in the plan.
- In a condition, `^tempo` is read as `tempo`.
- A title, singer or tag that the plan names with `=`, `!=`, `in` or `not in`, and that no song has, spaces at its ends aside, gets a warning, and the search goes on. A piece or a pattern gets none.
- Case is ignored by Unicode's rules, so `ß` is `ss`, and takes two `_` in a `like` pattern.
- In a title, singer or tag, any run of spaces counts as one. Invisible characters are ignored.
- A line break in a cell is LF, CR LF or CR.
- Ditto marks are looked for in the header and in blank rows too, and are reported at the line where the first one's row starts. A tab isn't a space there if it's the separator.
- The key `AM` is refused, since it could be major or minor.
- The catalog is UTF-8, separated by commas, semicolons, tabs or bars. Rows of blank cells are skipped, even above the header. Two columns may share a name only if it's one that's ignored.
- Only the first reason for a refusal is given, in this order: a slot with no song, slots with too few, too long or too short, keys, a window that no total falls in, and keys and window together.
- For a night, the order is: the first set that's impossible by itself, slots of several sets with too few songs, sets that can't all be played, and the night's window.
- When several slots or sets are blamed, each of them is needed for the trouble.
- Sets that can't all be played are blamed for their keys if breaks between them would cure it, and otherwise for repeating a song. Leaving a set out doesn't put the sets on either side of it in a row.
- The "leaves" counts follow the parts that `and` joins, where it has a space on each side, and stop at the first that leaves no song.
- A refusal for keys shows up to five titles for each key, and counts the rest.
- The shortest or longest total in a refusal ignores keys, so a window that just reaches it may still have no setlist.
- Only the setlist goes to standard output. Refusals and warnings go to standard error.
