// setlist CATALOG PLAN [--seed N]
import cli
import io
import system
import ./builder
import ./catalog { Song }
import ./input { Mistake }
import ./night_builder
import ./night_plan { NightPlan }
import ./plan { Plan, Slot }
import ./report

// Finds a song in CATALOG for each slot of PLAN, with no song twice, no two in a row in the same
// key, and a total running time within the plan's window. In a plan for a whole night, a line
// such as [Early] begins each set.
data Options {
  catalog: cli.File,  // a CSV file with title, key, tempo, duration, energy, singer and tags
  plan: cli.File,     // lines such as `window: 40:00 to 45:00`, `gap: 0:20`, `opener: tempo >= 140`
  seed: Int = 1,      // another number shuffles the songs differently
}

Options is cli.Cli { catalog as "CATALOG", plan as "PLAN" }

type Failure = no_setlist(Text) | bad_input(Text) | output_lost(Text)

fn read_file<T: Owned>(file: cli.File, parse: fn(Str) -> T fails Mistake) -> T {
  text = io.read_text(file.path()) catch e { fail Failure.bad_input("{e.unquoted()}") }
  parse(text) catch mistake {
    place = if mistake.line is some(line) { ", line {line}" } else { "" }
    fail Failure.bad_input("{file.text()}{place}: {mistake.message}")
  }
}

type AnyPlan = one_set(Plan) | night(NightPlan)

fn parse_plan(text: Str) -> AnyPlan {
  if night_plan.parse(text) is some(night) { :night(night) } else { :one_set(plan.parse(text)) }
}

fn run(options: Options) {
  songs = read_file(options.catalog, catalog.parse)
  text = match read_file(options.plan, parse_plan) {
    :one_set(gig) => {
      warn(gig.slots, songs)
      setlist = builder.build(gig, songs, options.seed) catch refusal {
        fail Failure.no_setlist(report.refusal_text(refusal, gig, songs))
      }

      report.setlist_text(setlist)
    }
    :night(gig) => {
      warn(gig.sets.flat_map(set => set.plan.slots), songs)
      night = night_builder.build(gig, songs, options.seed) catch refusal {
        fail Failure.no_setlist(report.night_refusal_text(refusal, gig, songs))
      }

      report.night_text(night)
    }
  }

  io.write_stdout(text) catch e { fail Failure.output_lost("{e}") }
}

fn warn(slots: [Slot], songs: [Song]) {
  for warning in report.warnings(slots, songs) {
    Log.line("setlist: warning: {system.unquoted_line(warning)}")
  }
}

fn main() -> u8 {
  options = cli.read<Options>("setlist") catch e { return cli.report(e) }
  run(options) catch failure {
    return match failure {
      :no_setlist(reason) => {
        io.print_error(reason)
        1
      }
      :bad_input(message) => io.report(2, "setlist: {system.unquoted_line(message)}")
      :output_lost(message) => io.report(3, "setlist: {system.unquoted_line(message)}")
    }
  }

  0
}
