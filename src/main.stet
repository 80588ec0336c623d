// setlist CATALOG PLAN [--seed N]
import cli
import io
import system
import ./builder
import ./catalog
import ./input { Mistake }
import ./plan
import ./report

// Finds a song in CATALOG for each slot of PLAN, with no song twice, no two in a row in the same
// key, and a total running time within the plan's window.
data Options {
  catalog: cli.File,  // a CSV file with title, key, tempo, duration, energy, singer and tags
  plan: cli.File,     // lines such as `window: 40:00 to 45:00`, `gap: 0:20`, `opener: tempo >= 140`
  seed: Int = 1,      // another number shuffles the songs differently
}

Options is cli.Cli { catalog as "CATALOG", plan as "PLAN" }

type Failure = no_setlist(Text) | bad_input(Text) | output_lost(Text)

fn read_file<T: Owned>(file: cli.File, parse: fn(Str) -> T fails Mistake) -> T {
  text = io.read_text(file.path()) catch e { fail Failure.bad_input("{e.unquoted()}") }
  parse(text) catch mistake {
    place = if mistake.line is some(line) { ", line {line}" } else { "" }
    fail Failure.bad_input("{file.text()}{place}: {mistake.message}")
  }
}

fn run(options: Options) {
  songs = read_file(options.catalog, catalog.parse)
  gig = read_file(options.plan, plan.parse)
  for warning in report.warnings(gig, songs) {
    Log.line("setlist: warning: {system.unquoted_line(warning)}")
  }

  setlist = builder.build(gig, songs, options.seed) catch refusal {
    fail Failure.no_setlist(report.refusal_text(refusal, gig, songs))
  }

  io.write_stdout(report.setlist_text(setlist)) catch e { fail Failure.output_lost("{e}") }
}

fn main() -> u8 {
  options = cli.read<Options>("setlist") catch e { return cli.report(e) }
  run(options) catch failure {
    return match failure {
      :no_setlist(reason) => {
        io.print_error(reason)
        1
      }
      :bad_input(message) => io.report(2, "setlist: {system.unquoted_line(message)}")
      :output_lost(message) => io.report(3, "setlist: {system.unquoted_line(message)}")
    }
  }

  0
}
