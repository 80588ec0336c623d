// These tests run the real main on a simulated machine. So do those in command/, which has a file
// for each subject, and uses the helpers here.
import server/scenarios { CommandResult, run_command }

pub const songs_csv = """
  title,key,tempo,duration,energy,singer,tags
  Rocket,E,160,3:00,high,Ann,
  Candle,C#m,66,4:30,low,Bo,ballad
  Embers,Dbm,70,4:00,low,Ann,ballad
  All Together,G,120,5:00,high,Bo,singalong
  """

pub const six_songs = """
  title,key,tempo,duration,energy,singer,tags
  At Last,F,87,3:00,low,Dana,ballad
  Hey Jude,F,74,4:30,medium,Marcus,singalong
  Mr. Brightside,Db,148,3:45,high,Marcus,rock
  Sweet Child O' Mine,C#,125,5:55,high,Dana,rock
  Sweet Caroline,B,127,3:25,medium,Marcus,singalong
  Valerie,Eb,106,3:40,medium,Dana,soul
  """

pub const header = "title,key,tempo,duration,energy,singer,tags\n"

pub const any_length = "window: 0:00 to 60:00\n"

pub fn run_with(plan_text: Str, catalog_text: Str = songs_csv, options: Str = "") -> CommandResult {
  var outcome = CommandResult {}
  files = [("songs.csv", catalog_text), ("gig", plan_text)]
  scenarios.run(main, autostart: false, files: files.map(x => (x.0, x.1.bytes)), () => {
    outcome = run_command("songs.csv gig{options}")
  })

  outcome
}

pub fn refused(lines: [Text]) -> CommandResult {
  CommandResult { exit_code: 1, stderr: "No setlist: {lines.join("\n")}\n" }
}

test "a seed always gives the same setlist, and other seeds give the others" with scenarios {
  files = [("songs.csv", songs_csv.bytes), ("gig", "window: 0:00 to 9:00\na: any".bytes)]
  scenarios.run(main, autostart: false, files: files, () => {
    expect run_command("songs.csv gig") == run_command("songs.csv gig --seed 1")
    outputs = List.filled_by(30, seed => run_command("songs.csv gig --seed {seed}").stdout)
    expect Set.of(outputs).size == 4
  })
}

test "a seed always gives the same night, and other seeds shuffle all of it" with scenarios {
  gig = "break: 1:00\n[A]\n{any_length}a: any\n[B]\n{any_length}b: any"
  files = [("songs.csv", songs_csv.bytes), ("gig", gig.bytes)]
  scenarios.run(main, autostart: false, files: files, () => {
    expect run_command("songs.csv gig") == run_command("songs.csv gig --seed 1")
    outputs = List.filled_by(80, seed => run_command("songs.csv gig --seed {seed}").stdout)
    expect Set.of(outputs).size == 4 * 3
  })
}

test "a mistake in the plan is reported with its file and line" with scenarios {
  expect run_with(any_length + "a: key < 'A'") == CommandResult {
    exit_code: 2,
    stderr: "setlist: gig, line 2: in `key < 'A'`: key can't be compared by <\n",
  }
}

test "a mistake in the catalog is reported with its file" with scenarios {
  expect run_with(any_length + "a: any", "title,key,tempo,duration,energy")
    == CommandResult { exit_code: 2, stderr: "setlist: songs.csv: the header row lacks singer\n" }
}

test "damaged files never end in a panic" (position: u16, new_char: Char?, is_plan: Bool)
    with scenarios {
  gig = any_length + "gap: 0:20\na: tempo >= 140 or not key in ('Db')\nb: tag = 'ballad'"
  var chars = (if is_plan { gig } else { songs_csv }).char_list()
  index = Int(position) % chars.size
  if new_char is some(c) { chars[index] = c } else { chars.truncate(index) }
  damaged = chars.map(c => "{c}").join("")
  outcome = if is_plan { run_with(damaged) } else { run_with(gig, damaged) }
  expect outcome.exit_code <= 2 and outcome.stdout.is_empty() == (outcome.exit_code != 0)
}
