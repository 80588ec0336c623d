// How a catalog's columns and cells are read: its separator, its tags, and ditto marks.
import server/scenarios { CommandResult }
import ../main { header, refused, run_with }

test "a spreadsheet's export is read, with semicolons, a blank row and other columns"
    with scenarios {
  songs = ";;;;;;\r\nSinger;Title;Notes;KEY;Tempo;Duration;Energy\r\n"
    + ";Apache;capo 2, maybe;Am;136;2:56;medium\r\n"
    + "Dana;September;capo 2, maybe;a;126;3:35;high\r\n"
    + "Marcus;Seven Nation Army;capo 2, maybe;Em;124;3:50;low\r\n"
  gig = """
    window: 6:00 to 7:00
    gap: 0:10
    s1: singer = " "
    s2: title like "se%" and energy >= "medium"
    """
  expected = """
    #  Slot  Song       Key  Tempo  Energy  Singer  Length  Starts  Ends
    1  s1    Apache     Am     136  medium            2:56    0:00  2:56
    2  s2    September  a      126  high    Dana      3:35    3:06  6:41

    Total 6:41, with 1 gap of 0:10. The window is 6:00 to 7:00.

    """
  expect run_with(gig, songs) == CommandResult { stdout: expected }
}

test "a column headed tag holds the tags" with scenarios {
  songs = """
    title,key,tempo,duration,energy,singer,Tag
    Jingle Bell Rock,D,120,2:10,high,Dana,rock;xmas
    Valerie,Eb,106,3:40,medium,Dana,soul
    At Last,F,87,3:00,low,Dana,ballad
    """
  gig = """
    window: 5:00 to 8:00
    gap: 0:10
    first: not tag contains "xmas"
    second: tag = "soul"
    """
  expected = """
    #  Slot    Song     Key  Tempo  Energy  Singer  Length  Starts  Ends
    1  first   At Last  F       87  low     Dana      3:00    0:00  3:00
    2  second  Valerie  Eb     106  medium  Dana      3:40    3:10  6:50

    Total 6:50, with 1 gap of 0:10. The window is 5:00 to 8:00.

    """
  expect run_with(gig, songs) == CommandResult { stdout: expected }
}

test "a catalog with both tag and tags is refused" with scenarios {
  songs = """
    title,key,tempo,duration,energy,singer,tag,tags
    Jingle Bell Rock,D,120,2:10,high,Dana,xmas,rock
    Valerie,Eb,106,3:40,medium,Dana,soul,
    """
  expect run_with("window: 2:00 to 4:00\none: any\n", songs) == CommandResult {
    exit_code: 2,
    stderr: "setlist: songs.csv, line 1: more than one column is headed \"tag\" or \"tags\"\n",
  }
}

test "a slot that rules a tag out doesn't get a song with it on a second line" with scenarios {
  songs = header
    + "Jingle Bell Rock,D,120,2:10,high,Dana,\"rock\nxmas\"\n"
    + "Last Christmas,C,108,4:20,medium,Marcus,xmas\n"
    + "Valerie,Eb,106,3:40,medium,Dana,soul\n"
  expect run_with("window: 2:00 to 3:00\none: tag != \"xmas\"\n", songs) == refused([
    "the set is too long for the window of 2:00 to 3:00.",
    "Even the shortest songs that fill the slots run 3:40.",
  ])
}

test "line breaks, semicolons and commas separate tags, and a space doesn't" with scenarios {
  songs = header
    + "Jingle Bell Rock,D,120,2:10,high,Dana,\"rock \r\n xmas\"\n"
    + "Last Christmas,C,108,4:20,medium,Marcus,\"pop;xmas\rslow\"\n"
    + "Valerie,Eb,106,3:40,medium,Dana,\"pop, soul\n\nsingalong\n\"\n"
    + "At Last,F,87,3:00,low,Dana,\"soul\nslow dance\"\n"
  gig = """
    window: 14:00 to 15:00
    gap: 0:20
    opener: tag = "rock" and tag = "xmas"
    second: tag = "slow"
    third: tag = "slow dance"
    closer: tag = "soul" and tag = "singalong"
    """
  expected = """
    #  Slot    Song              Key  Tempo  Energy  Singer  Length  Starts   Ends
    1  opener  Jingle Bell Rock  D      120  high    Dana      2:10    0:00   2:10
    2  second  Last Christmas    C      108  medium  Marcus    4:20    2:30   6:50
    3  third   At Last           F       87  low     Dana      3:00    7:10  10:10
    4  closer  Valerie           Eb     106  medium  Dana      3:40   10:30  14:10

    Total 14:10, with 3 gaps of 0:20. The window is 14:00 to 15:00.

    """
  expect run_with(gig, songs) == CommandResult { stdout: expected }
}

test "ditto marks are refused, since they'd hide the song between them" with scenarios {
  songs = """
    title,key,tempo,duration,energy,singer,tags
    Last Christmas,D,107,4:20,medium,Jo,xmas
    Jingle Bell Rock,C,120,2:10,high,",xmas
    Proud Mary,D,171,4:55,high,",rock
    """
  gig = "window: 0:00 to 20:00\nopener: energy = \"high\" and tag != \"xmas\"\n"
  expect run_with(gig, songs) == CommandResult {
    exit_code: 2,
    stderr: "setlist: songs.csv, line 3: a \" in this row starts a cell that runs into a later row. "
      + "Is it a ditto mark? If so, write out what it stands for\n",
  }
}

test "ditto marks are refused when the first is in the header, below a blank row" with scenarios {
  songs = " \ntitle|key|tempo|duration|energy|singer|\"|tags\n"
    + "At Last|F|87|3:00|low|Dana|\"|ballad\n"
    + "Valerie|Eb|106|3:40|medium|Dana||soul\n"
  expect run_with("window: 0:00 to 20:00\none: any\n", songs) == CommandResult {
    exit_code: 2,
    stderr: "setlist: songs.csv, line 2: a \" in this row starts a cell that runs into a later row. "
      + "Is it a ditto mark? If so, write out what it stands for\n",
  }
}

test "other cells with line breaks, separators or quotes are read" with scenarios {
  songs = header
    + "At Last,F,87,3:00,low,Dana,\"\nballad\n\"\n"
    + "Valerie,Eb,106,3:40,medium,\"\"\"\",\"soul,\npop,\"\n"
    + "Proud Mary,D,171,4:55,high,Jo,\",rock,\"\n"
  gig = "window: 0:00 to 20:00\none: tag = 'ballad'\ntwo: tag = 'pop'\nthree: tag = 'rock'\n"
  expected = """
    #  Slot   Song        Key  Tempo  Energy  Singer  Length  Starts   Ends
    1  one    At Last     F       87  low     Dana      3:00    0:00   3:00
    2  two    Valerie     Eb     106  medium  "         3:40    3:00   6:40
    3  three  Proud Mary  D      171  high    Jo        4:55    6:40  11:35

    Total 11:35. The window is 0:00 to 20:00.

    """
  expect run_with(gig, songs) == CommandResult { stdout: expected }
}
