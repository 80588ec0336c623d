// A lone set: what's printed for it, and each reason that it can be refused for.
import server/scenarios { CommandResult }
import ../main { any_length, refused, run_with, six_songs }

test "prints the setlist with its running times" with scenarios {
  gig = """
    window: 13:00 to 15:00
    gap: 0:20
    opener: tempo >= 140 and energy = "high"
    slow one: tag = "ballad"
    closer: tag = "singalong"
    """
  expected = """
    #  Slot      Song          Key  Tempo  Energy  Singer  Length  Starts   Ends
    1  opener    Rocket        E      160  high    Ann       3:00    0:00   3:00
    2  slow one  Candle        C#m     66  low     Bo        4:30    3:20   7:50
    3  closer    All Together  G      120  high    Bo        5:00    8:10  13:10

    Total 13:10, with 2 gaps of 0:20. The window is 13:00 to 15:00.

    """
  expect run_with(gig) == CommandResult { stdout: expected }
}

test "names a slot that no song fits, and the part that rules the last songs out" with scenarios {
  expect run_with(any_length + "a: any\nb: singer = 'Bo' and tempo > 140 and key = 'E'")
    == refused([
      "no song meets this slot's condition.",
      "  slot 2 (b): singer = 'Bo' and tempo > 140 and key = 'E'",
      "The catalog has 4 songs.",
      "  singer = 'Bo' leaves 2",
      "  tempo > 140 leaves 0",
    ])
}

test "counts the songs that each part leaves, when it takes every part to leave none"
    with scenarios {
  condition = `singer = "Dana" and tempo >= 100 and tag = "ballad"`
  expect run_with("window: 5:00 to 12:00\ngap: 0:20\ns1: any\ns2: {condition}\n", six_songs)
    == refused([
      "no song meets this slot's condition.",
      "  slot 2 (s2): {condition}",
      "The catalog has 6 songs.",
      `  singer = "Dana" leaves 3`,
      "  tempo >= 100 leaves 2",
      `  tag = "ballad" leaves 0`,
    ])
}

test "an empty catalog fills no slot" with scenarios {
  expect run_with(any_length + "a: any", "title,key,tempo,duration,energy,singer\n") == refused([
    "no song meets this slot's condition.",
    "  slot 1 (a): any",
    "The catalog has 0 songs.",
  ])
}

test "names the slots that would have to repeat a song" with scenarios {
  expect run_with(any_length + "a: tempo > 140\nb: any\nc: key = 'E'") == refused([
    "these 2 slots have only 1 song between them.",
    "  slot 1 (a): tempo > 140",
    "  slot 3 (c): key = 'E'",
    "No song can be played twice, and all that they can have is:",
    "  Rocket",
  ])
}

test "says by how much the set is too long" with scenarios {
  expect run_with("window: 5:00 to 7:09\ngap: 0:10\na: any\nb: any") == refused([
    "the set is too long for the window of 5:00 to 7:09.",
    "Even the shortest songs that fill the slots run 7:10, with 1 gap of 0:10.",
  ])
}

test "says by how much the set is too short" with scenarios {
  expect run_with("window: 9:31 to 1:00:00\na: any\nb: any") == refused([
    "the set is too short for the window of 9:31 to 1:00:00.",
    "Even the longest songs that fill the slots run 9:30.",
  ])
}

test "names the slots that can't change key" with scenarios {
  expect run_with(any_length + "a: any\nb: tag = 'ballad'\nc: tempo < 80") == refused([
    "however these slots are filled, two in a row are in the same key.",
    "  slot 2 (b): tag = 'ballad'",
    "  slot 3 (c): tempo < 80",
    "The songs that they can have, by key:",
    "  C#m: Candle; Embers",
  ])
}

test "a key that can't be changed is listed as its first song spells it" with scenarios {
  gig = """
    window: 10:00 to 20:00
    gap: 0:20
    s1: tag = "soul"
    s2: tag = "rock"
    s3: energy = "high"
    """
  expect run_with(gig, six_songs) == refused([
    "however these slots are filled, two in a row are in the same key.",
    `  slot 2 (s2): tag = "rock"`,
    `  slot 3 (s3): energy = "high"`,
    "The songs that they can have, by key:",
    "  Db: Mr. Brightside; Sweet Child O' Mine",
  ])
}

test "says when the window falls between the totals" with scenarios {
  expect run_with("window: 3:01 to 3:59\na: any") == refused([
    "the window of 3:01 to 3:59 is too narrow.",
    "The songs that fill the slots can run shorter or longer, but never add up to a time in it.",
  ])
}

test "says when the window can only be met by repeating a key" with scenarios {
  expect run_with("window: 8:15 to 8:45\na: any\nb: any") == refused([
    "every set that fits the window of 8:15 to 8:45 has two songs in a row in the same key.",
    "The keys can be kept apart if the window is wider.",
  ])
}

test "says when the only song that would change key is too short for the window" with scenarios {
  gig = """
    window: 7:30 to 8:00
    gap: 0:20
    s1: tag = "ballad"
    s2: tag = "singalong"
    """
  expect run_with(gig, six_songs) == refused([
    "every set that fits the window of 7:30 to 8:00 has two songs in a row in the same key.",
    "The keys can be kept apart if the window is wider.",
  ])
}
