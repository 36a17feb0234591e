// retire [FILE]: plays a scenario, and prints what happens to each build.
import cli
import io
import system
import ./report
import ./scenario { Scenario }
import ./simulation { Simulation }

// Simulates routers and workers through a scenario, and reports when each old build can be removed.
data Options {
  file: cli.File?,  // the scenario, or else standard input
  seed: Int = 1,    // decides the delays, losses and crashes
  list: Size = 3,   // how many workflows to name for each old build
  plan: Bool,       // end each report with when each old build can go, and what would free it
  verbose: Bool,    // also print machines' moves, random crashes and closed builds
}

Options is cli.Cli { file as "FILE", verbose as "-v --verbose" }

fn play(story: Scenario, options: Options, print: fn([u8]) fails io.Error) {
  var run = Simulation.new(story, options.seed)
  while run.advance() is some(items) {
    for news in items {
      if options.verbose or report.is_headline(news) {
        print(report.timeline_line(story, news, run.now))
      }
    }

    if run.is_report_due {
      print(report.full_report(story, run, options.list, options.plan))
    }
  }

  print(report.full_report(story, run, options.list, options.plan))
  print(report.totals(run))
}

fn complain(exit_code: u8, message: Str) -> u8 {
  io.report(exit_code, "retire: {system.unquoted_line(message)}")
}

fn main() -> u8 {
  options = cli.read<Options>("retire") catch e { return cli.report(e) }
  bytes = io.reader_or_stdin(options.file?.path()).read_all() catch e { return complain(2, "{e}") }
  text = bytes.utf8() else return complain(1, "the scenario isn't UTF-8")
  story = scenario.parse(text) catch bad { return complain(1, "line {bad.line}: {bad.message}") }
  io.with_stdout(print => play(story, options, print)) catch e {
    return complain(3, "the output is incomplete: {e.text()}")
  }

  0
}
