// one-edition [--effort PERCENT] DISTRICT
//
// Plans how to move and buy a district's textbooks so that each class has a single edition.
import cli
import glue
import io
import system
import ./district
import ./inventory
import ./old_module
import ./planner
import ./report

// report.text only takes a plan that keeps the rules, and nothing else is written out as one.
claim before io.write_stdout(output) {
  any report.text(_, _, _) returned text { output == text.bytes }
}

// Plans how to move and buy textbooks so that each class has a single edition.
data Options {
  file: cli.File,
  effort: planner.Effort = 100,  // how long to search, as a percentage of the usual
}

Options is cli.Cli { file as "DISTRICT", effort as "--effort PERCENT" }

table Trouble  | exit_code: u8 {
  bad_district | 1
  unreadable   | 2
  output_lost  | 3
  old_module   | 4
}

type Failure { trouble: Trouble, message: Text }

fn report_on(source: [u8], effort: planner.Effort) -> Text {
  listed = inventory.read(source)
  surveyed = district.survey(listed)
  old_plan = old_module.old_plan(listed, surveyed)
  report.text(surveyed, planner.make_plan(surveyed, old_plan, effort), old_plan)
}

fn run(options: Options) {
  source = io.read(options.file.path()) catch e {
    fail Failure { trouble: :unreadable, message: "{e}" }
  }

  output = report_on(source, options.effort) catch e {
    fail match e {
      inventory.Mistake(mistake) => Failure {
        trouble: :bad_district,
        message: "{options.file}: {mistake.message}",
      }
      glue.LibraryError(error) => Failure {
        trouble: :old_module,
        message: "the old module failed: {error.message}",
      }
      old_module.WrongAnswer(wrong) => Failure {
        trouble: :old_module,
        message: "the old module is wrong: {wrong.what}",
      }
    }
  }

  io.write_stdout(output) catch e {
    fail Failure { trouble: :output_lost, message: "the output is incomplete: {e}" }
  }
}

fn main() -> u8 {
  options = cli.read<Options>("one-edition") catch e { return cli.report(e) }
  run(options) catch failure {
    message = system.unquoted_line(failure.message)
    return io.report(failure.trouble.exit_code, "one-edition: {message}")
  }

  0
}
