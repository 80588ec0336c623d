// How a plan's lines are read: which of them are comments, and which are slots.
import server/scenarios { CommandResult }
import ../main { header, run_with }

const three_songs = """
  title,key,tempo,duration,energy,singer,tags
  Jingle Bell Rock,D,120,2:10,high,Dana,rock
  Last Christmas,C,108,4:20,medium,Marcus,xmas
  Valerie,Eb,106,3:40,medium,Dana,soul
  """

test "a line like #2: is refused, since it may be a slot or a comment" with scenarios {
  second = each(`#2: tag = "soul"`, "  #12 : any")
  gig = "window: 2:00 to 12:00\nopener: tag = \"rock\"\n{second}\ncloser: tag = \"xmas\"\n"
  expect run_with(gig, three_songs) == CommandResult {
    exit_code: 2,
    stderr: "setlist: gig, line 3: this could be a slot or a comment. "
      + "Drop the # for a slot, or put a space after it for a comment\n",
  }
}

test "every other line that starts with # is a comment" with scenarios {
  gig = """
    #1 hits only
    window: 2:00 to 12:00
    #opener: any
    1: tag = "rock"
    # 2: any
    #2nd: any
    slot #2: tag = "xmas"
    """
  expected = """
    #  Slot     Song              Key  Tempo  Energy  Singer  Length  Starts  Ends
    1  1        Jingle Bell Rock  D      120  high    Dana      2:10    0:00  2:10
    2  slot #2  Last Christmas    C      108  medium  Marcus    4:20    2:10  6:30

    Total 6:30. The window is 2:00 to 12:00.

    """
  expect run_with(gig, three_songs) == CommandResult { stdout: expected }
}

test "a plan with no sets may have slots called [first] and break" with scenarios {
  songs = header
    + "Ain't No Sunshine,\"A\nminor\",78,2:10,low,Marcus,ballad\n"
    + "Valerie,Eb,106,3:40,medium,Dana,soul\n"
  gig = "window: 2:00 to 6:00\n# Friday\r[first]: tag = \"soul\"\nbreak: tag = \"ballad\"\n"
  expected = """
    #  Slot     Song               Key      Tempo  Energy  Singer  Length  Starts  Ends
    1  [first]  Valerie            Eb         106  medium  Dana      3:40    0:00  3:40
    2  break    Ain't No Sunshine  A minor     78  low     Marcus    2:10    3:40  5:50

    Total 5:50. The window is 2:00 to 6:00.

    """
  expect run_with(gig, songs) == CommandResult { stdout: expected }
}
