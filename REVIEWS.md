# Reviews

## 2027-01-07, of commit d837b7f

### Bugs, worst first

**1. Two sets and an encore get no answer in seven minutes.** This makes a catalog of 40 songs, of
2:30 to 5:30, and a plan of 21 slots whose windows are all two to five minutes wide:

```sh
python3 -c 'print("title,key,tempo,duration,energy,singer")
for i in range(40): print("S%d,%s,120,%d:%02d,low,Dana" % (i, "GADEC"[i%5], *divmod(150+i*71%181, 60)))' > songs.csv
{
  printf 'window: 2:05:00 to 2:10:00\ngap: 0:20\nbreak: 15:00\n'
  for name in Early Late; do
    printf '[%s]\nwindow: 40:00 to 45:00\n' $name
    for i in 1 2 3 4 5 6 7 8 9 10; do echo 'song: any'; done
  done
  printf '[Encore]\nwindow: 3:00 to 5:00\nsong: any\n'
} > night.plan
tmp/main songs.csv night.plan
```

- **Right answer:** `No setlist: the night is too short for the window of 2:05:00 to 2:10:00.`, in
  about a second, which the owner asked of such a night "even when the answer is no". The longest
  song that fits the encore is 4:56, so no night runs over 45:00 + 45:00 + 4:56 + 30:00 = 2:04:56.
- **What it did:** printed nothing, and was stopped after 420 s. Seeds 2 to 9 were each stopped
  after 8 s. With the night's window starting at 2:05:01 it refuses in 0.01 s, and at 2:04:00 it
  finds a night as quickly.
- **It isn't rare.** Take nights of this shape, where the night's window starts at the sum of the
  sets' upper ends and the breaks, and no song is exactly 5:00. Of 140, from random catalogs of 40
  to 150 songs and with the one-song set first or last, 33 were stopped after 8 s. A similar night
  of three sets and 11 slots was refused after 306 s with seed 1, and after 1 s with seed 5.
- README.md warns that a night that's only just impossible can be slow. But this is a small plan in
  round minutes, and the warning's figures are seconds.

**2. A space at either end of a quoted name stops it from matching.** With example/songs.csv:

```
window: 0:00 to 20:00
song: title = "At Last "
```

- **Right answer:** a setlist of At Last. NOTES.md says that a title is the same "whatever … its
  extra spaces", and `"At  Last"` does match.
- **What it did:** warned that no song has the title, then gave `No setlist: no song meets this
  slot's condition.` and exit code 1. It does so even if the catalog's cell is `At Last ` too, so
  that the name was copied exactly. `in (…)` is the same.
- The other way round, `tag != "ballad " and title = "At Last"` plays that ballad, against rule 8,
  and so does `singer != "Dana "` with Dana's song. Each of these gets the warning.

### For the owner to decide
Each of these was seen, and may be as intended.
- **The search has no time limit, and prints nothing while it runs.** Nights of five to nine short
  sets, with one window moved in whole minutes towards the edge of what's possible, took over 10 s
  in 8 of 2,713 runs. Four of those were stopped after 200 s. One found its night after 109 s with
  seed 1, and after 0.5 s with seed 4. Should a long search say so, or suggest another seed?
- **A ditto mark loses a song without a word.** If two rows of a hand-typed catalog have `"` as the
  singer, all between the two marks is one cell, which is valid CSV. The second song is gone, and
  three slots from three rows "have only 2 songs between them".
- **``Don`t Stop``, `Don´t Stop` and `Don't Stop` are three songs,** and were played in one set.
  Some keyboards make those accents easier to type than an apostrophe.
- **A song that's meant to be ruled out can be played with no warning.** `tag != "xmas"` takes a
  song tagged `xmas|rock`, and `singer != "Dana"` one led by `Dana/Jo`, if another song has the
  plain name. `not tag contains "xmas"` takes any song if the tags are headed `genre`.
- **`#2 closer: any` is a comment,** so that slot is dropped with no warning. README.md gives this
  limit.

### What was tried, with nothing else found
- About 80 odd conditions, and 50 odd catalogs, plans and seeds: quotes, control characters, line
  ends, lines that resemble a set's name, and breaks that override each other. Also swapped files,
  a file cut short, a link, pipes, a full disk, and the output given back as a plan.
- 10,000 generated plans and nights, from 50 to 500 songs with a band's uneven keys, with and
  without breaks. A separate checker went through each printed setlist's conditions, repeats, keys,
  windows and times. None was wrong, panicked or took over 3 s. Refusals weren't checked again,
  since they're proved.
- About 24,700 runs that moved one window towards the edge of what's possible. None panicked. Apart
  from the nights above, only a lone set with a window of one exact time took over 10 s (20 s).
- README.md's three examples print what it shows.

## 2027-01-07, second review, of commit a624da4

The code is the same as in the review above, so its two bugs are still open.

### Bugs, worst first

**1. A night that's possible isn't found in seven minutes, when most lengths are rounded.** This
makes 150 songs, of which 15 aren't a whole number of quarter minutes. The plan is four sets of 11
slots, and every window is five minutes wide:

```sh
python3 -c 'print("title,key,tempo,duration,energy,singer")
for i in range(150):
  s = 150 + (i*7%13*15 if i%8 else i*101%181)
  print("S%d,%s,120,%d:%02d,low,Dana" % (i, "GADEC"[i%5], *divmod(s, 60)))' > songs.csv
{
  printf 'window: 3:40:00 to 3:45:00\ngap: 0:20\nbreak: 15:00\n'
  for set in 1 2 3 4; do
    printf '[Set %s]\nwindow: 45:00 to 50:00\n' $set
    for i in 1 2 3 4 5 6 7 8 9 10 11; do echo 'song: any'; done
  done
} > night.plan
tmp/main songs.csv night.plan
```

- **Right answer:** a night of 3:45:00, with each set exactly 45:00, in about a second, which the
  owner asked of up to four sets of 15 slots with windows a few minutes wide. There is one: the
  program finds it at once if slots 1, 3, 5 and 7 name these titles, as far as they go, and the rest
  stay `any`. Set 1: S16, S48. Set 2: S88, S104. Set 3: S8, S24, S32. Set 4: S64, S80, S120, S136.
- **What it did:** printed nothing, and was stopped after 420 s. Seeds 2 to 9 were each stopped
  after 10 s. If the night's window ends at 3:46:00 it finds a night at once, and at 3:44:59 it
  refuses at once.
- **A refusal can be as slow.** With `range(100)`, "too long" came after 112 s. With three sets as
  well, and a night of 2:40:00 to 2:45:00, it came after 48 s.
- **How often:** take random catalogs of 60 to 200 songs, rounded to 15 s but for 6 to 15 songs.
  This plan was stopped after 8 s on 8 of 100, and its three-set form on none of 100. Three other
  nights of this shape were stopped after 420 s, and one had only three sets and 50 songs.
- **It's akin to bug 1 above, so try a cure on both.** Here the night's window ends at the sum of
  the sets' lower ends and the breaks, as in "four 45s, and done in 3:45". But no set is short, each
  can be exactly 45:00 by itself, and the answer is yes. README.md's warning of nights that are only
  just possible gives its figures in seconds.

### For the owner to decide
Each of these was seen, and may be as intended.
- **A key in lower case is major.** Some musicians write `a` for A minor. A song in `a` was put next
  to one in `Am` with no warning, and was refused next to one in `A`. Should it be refused, as `AM`
  is?
- **A catalog whose rows end with a lone CR is refused,** with "a CR isn't followed by an LF". A
  plan's lines may end that way, and so may a line in a cell.
- **A minus sign (−) or a horizontal bar (―) doesn't count as a hyphen,** though en and em dashes
  do. So `title = "Ob−La−Di"` misses Ob-La-Di, with a warning.
- **A long list of titles is slow.** With 500 songs and 60 slots, 40 `title != …` joined by `and` in
  every slot took 3 s, and 300 `title = …` joined by `or` took 17 s.
- **Two gaps that README.md names are as it says.** A lone set of 80 slots from 300 songs, 264 of
  them in D, was refused after 38 s. A tight night of three sets from 50 songs, half of them in D,
  took about 6 s to refuse, though it had no window of its own.

### What was tried, with nothing else found
- **"The same answer as now for every seed."** 4,000 lone sets were compared with a build from
  before nights were added, and 4,000 nights with one from before `break: 0:00`. Output, messages
  and exit codes were all the same. Where those nights blamed several sets, the blamed sets were
  refused by themselves too, and could be played without any one of them.
- **Catalogs with structure:** medleys of 8 to 15 minutes, keys and lengths that go with the singer
  or the genre, rounded lengths, and plans with runs of one condition. Of 61,000 lone sets and 41,000
  nights, none panicked or took over 3 s. Their setlists weren't checked again.
- **Changing a plan step by step to make it slower,** in about 150,000 runs, with windows in whole
  minutes. None panicked. No lone set took over 2 s, and five of the six nights that reached 8 s had
  the shape of bug 1. Also 2,000 lone sets of 40 to 80 slots, half of them mostly in one key.
- **6,000 catalogs written by Python's csv module,** with each separator, LF or CR LF, shuffled and
  extra columns, and quotes, separators and backslashes in names. Each song was found by its title,
  singer, tag and tempo, and the "leaves" counts weren't misled by an `and` in quotes.
- **About 80 more conditions:** `like` on accented and Cyrillic names, escapes, `true` and `false`,
  empty lists, huge numbers, `not like`, and habits from other languages such as `==` and `=>`.
