# A map of the code

A run reads two files, searches for songs, checks what it found, and prints a setlist or a refusal.
The searches are clever, and only their "no" is relied on, so that is what their claims prove. What
they find is printed only after it passes the small checks in setlist.stet and night.stet.

## Where to start
1. main.stet is the whole run, and the only module that touches files or prints.
2. setlist.stet has the rules, and refusal.stet says what makes each refusal true.
3. builder.stet and search.stet find a lone set.
4. For a night, go on to night.stet, night_builder.stet, night_search.stet and branching.stet.
5. Leave tight_search.stet and its helpers until last. They only make some nights quicker.

## The modules
| Reading the files | |
|-|-|
| catalog | Reads the songs from CSV |
| plan, night_plan | Read the plan for a lone set, and for a night |
| condition | Reads a slot's condition, and tests songs against it |
| spelling, times, tonality | Say which names are the same, and read times and keys |
| input | Has the type for a mistake in either file |

| Stating the rules and the answer | |
|-|-|
| setlist, night | State the rules, and check songs against them |
| refusal, night_refusal | List the reasons for a refusal, and what it takes for each to be true |
| evidence | Gathers the songs that a refusal lists or counts |
| report | Words a setlist, a night, a refusal or a warning |

| Used by both searches | |
|-|-|
| puzzle | Reduces a plan and a catalog to numbers |
| filling, assignment | Say what it is to give each slot its own song, and find the cheapest way |
| repair | Swaps songs at random until the rules are kept, which settles most plans |
| totals | Works out which totals some songs can add up to |
| rounding | Finds the few songs whose lengths aren't rounded like the rest |
| sums | Has lemmas about sums |

| Searching a set | |
|-|-|
| builder | Tries the rules a few at a time, to build a setlist or find what's to blame |
| search | Tries a repair, and then branch and bound |
| bound | Finds how short and how long a set can be |

| Searching a night | |
|-|-|
| night_builder | Checks each set with builder, and then builds the night or finds what's to blame |
| night_puzzle, windows | Join the sets into one puzzle, and hold their windows and the night's |
| night_search | Tries a repair, and then runs the searches with more and more branches |
| branching | Is the plain branch and bound |
| limit | Puts windows, rules and splits in one form |
| relaxation, charges | Fill the slots with fractions of songs, and check the evidence when that can't be done |
| splitting | Chooses where to split a branch |
| pinning | Takes over when floating-point errors hide the answer |

| Searching a tight night | |
|-|-|
| layout | Says whether a night is tight, and how much play its sets have |
| tight_search | Guides a second branch and bound, which takes turns with the plain one |
| scarcity, dealing | Choose the scarce songs in a branch, and deal them out to the sets |
| tightness | Chooses the splits that lead towards that deal |

A file in proofs/ is a part of the module of its name, and holds its lemmas.

## Words
| Word | Means |
|-|-|
| picks | A song for each slot, as positions in the catalog |
| filling | Picks that meet the slots' conditions and repeat no song, whatever their keys and length |
| gap, break | The time between two songs, and between two sets |
| limit | A bound on a tally, which is something that's added up over a run of slots |
| share | A fraction of a song in a slot |
| deal | To give whole songs to sets |
| play | How many seconds a night's sets may, between them, be from one end of their windows |
| tight | Of a night, having so little play that it matters just which totals are possible |
| step | A number of seconds that most lengths are rounded to |
| unrounded | Of a song in a lone set's search, not a whole number of steps long |
| odd | Of a song in a night's search, not as far past a whole number of steps as most are |
| scarce | Of a song, either odd or sure to be played |

## The tests
x.tests tests x.stet. main.tests and the files in command/ run the whole command, by subject.
report.tests and night_builder.tests compare all that's printed with models that try everything.
model.tests, small_puzzles.tests and open_puzzles.tests hold helpers. The scripts in ../test run the
built program on inputs that are too large for the models, and share harness.py.

A spec function or a model may look like the code that it checks. Keep the two apart, or one slip
would change both.

Before you commit, run `stet prove --thorough`, and then `stet test --thorough --scripts`.
