// one-edition [--effort PERCENT] DISTRICT
//
// Plans how to move and buy a district's textbooks so that each class has a single edition.
import cli
import glue
import io
import system
import ./budgets { Effort }
import ./district
import ./inventory
import ./old_module { OldModule }
import ./planner
import ./report

// report.text only takes a plan that keeps the rules, and nothing else is written out as one.
claim before io.write_stdout(output) {
  any report.text(_, _, _) returned text { output == text.bytes }
}

// The only other thing that's printed is the help.
claim never uses Stdout except [io.write_stdout, cli.read, cli.report]

// Each stage is given just what the one before it returned, so the report is about the file that
// was named, and is judged against the old module's plan for that file.
claim before inventory.read(source) {
  any cli.read<Options>(_, _, _, _, _) returned options {
    any io.read(path, _) returned contents { path == options.file.path() and source == contents }
  }
}

claim before report.text(reported, _, compared) {
  any inventory.read(_) returned listed {
    any district.survey(input) returned surveyed {
      identical(input, listed) and surveyed == reported
    }
      and any OldModule.fill_shortages(input) returned old_plan {
        identical(input, listed) and old_plan == compared
      }
  }
}

// Plans how to move and buy textbooks so that each class has a single edition.
data Options {
  file: cli.File,
  effort: Effort = 100,  // how long to search, as a percentage of the usual
}

Options is cli.Cli { file as "DISTRICT", effort as "--effort PERCENT" }

table Trouble  | exit_code: u8 {
  bad_district | 1
  unreadable   | 2
  output_lost  | 3
  old_module   | 4
}

type Failure { trouble: Trouble, message: Text }

fn report_on(source: [u8], effort: Effort) -> Text {
  listed = inventory.read(source)
  surveyed = district.survey(listed)
  old_plan = old_module.old_plan(listed, surveyed)
  report.text(surveyed, planner.make_plan(surveyed, old_plan, effort), old_plan)
}

fn run(options: Options) {
  source = io.read(options.file.path()) catch e {
    fail Failure { trouble: :unreadable, message: "{e}" }
  }

  output = report_on(source, options.effort) catch e {
    fail match e {
      inventory.Mistake(mistake) => Failure {
        trouble: :bad_district,
        message: "{options.file}: {mistake.message}",
      }
      glue.LibraryError(error) => Failure {
        trouble: :old_module,
        message: "the old module failed: {error.message}",
      }
      old_module.WrongAnswer(wrong) => Failure {
        trouble: :old_module,
        message: "the old module is wrong: {wrong.what}",
      }
    }
  }

  io.write_stdout(output) catch e {
    fail Failure { trouble: :output_lost, message: "the output is incomplete: {e}" }
  }
}

fn main() -> u8 {
  claim io.write_stdout.calls.size <= 1

  options = cli.read<Options>("one-edition") catch e { return cli.report(e) }
  run(options) catch failure {
    message = system.unquoted_line(failure.message)
    return io.report(failure.trouble.exit_code, "one-edition: {message}")
  }

  0
}
