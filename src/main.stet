// one-edition DISTRICT
//
// Plans how to move and buy a district's textbooks so that each class has a single edition.
import cli
import io
import system
import ./inventory

// Plans how to move and buy textbooks so that each class has a single edition.
data Options { file: cli.File }

Options is cli.Cli { file as "DISTRICT" }

table Trouble  | exit_code: u8 {
  bad_district | 1
  unreadable   | 2
  output_lost  | 3
}

type Failure { trouble: Trouble, message: Text }

fn run(options: Options) {
  source = io.read(options.file.path()) catch e {
    fail Failure { trouble: :unreadable, message: "{e}" }
  }

  listed = inventory.read(source) catch e {
    fail Failure { trouble: :bad_district, message: "{options.file}: {e.message}" }
  }

  io.write_stdout("{listed.schools.size} schools\n") catch e {
    fail Failure { trouble: :output_lost, message: "the output is incomplete: {e}" }
  }
}

fn main() -> u8 {
  options = cli.read<Options>("one-edition") catch e { return cli.report(e) }
  run(options) catch failure {
    message = system.unquoted_line(failure.message)
    return io.report(failure.trouble.exit_code, "one-edition: {message}")
  }

  0
}
