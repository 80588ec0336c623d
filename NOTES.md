# Notes

## Open questions about the spec
- **What is "the same key"?** Keys that sound alike are the same, so C# and Db can't be neighbors. A and Am are different keys, and so are C and Am.
- **What is "the same song"?** One with the same title, whatever its case. A catalog that lists a title twice is refused, since both rows could otherwise be played in one night.
- **What is energy measured in?** The spec only says "high energy", so it's low, medium or high.
- **Is a ballad a tag or a tempo?** It's a tag like any other. A plan can ask for `tempo < 80` instead.

## Rules that must always hold
1. Every slot gets one song from my catalog, and that song meets the slot's condition.
2. We never play a song twice.
3. We never play two songs in a row in the same key.
4. The set, with the gaps between its songs, is neither shorter nor longer than the booking allows.
5. The running times that are printed add up.
6. I'm never told that there's no setlist when there is one.
7. When there's none, the slot or rule that's blamed really is in the way.

## Other rules
