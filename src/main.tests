// These tests run the real main, with a fake disk and fake streams.
import system { FakeDisk, FakeEnv, FakeLog, FakeStdout }
import ./old_module { OldModule }

const riverside: [u8] = embed "../examples/riverside.json"

with Env = FakeEnv.new(),
  Fs, Disk = FakeDisk.new(),
  Log = FakeLog.new(),
  Stdout, Console = FakeStdout.new()

fn run_on(source: [u8]) -> u8 {
  Fs.files["district.json"] = copy source
  Env.arguments = ["district.json"]
  main()
}

test "the example is read" {
  expect run_on(riverside) == 0 and Stdout.out == "3 schools\n"
}

test "a mistake in the file is exit code 1" {
  expect run_on(riverside.replace("Baker", "Adams")) == 1 and Stdout.out == ""
  expect Log.lines == [`one-edition: district.json: two schools are named "Adams"`]
}

test "a missing file is exit code 2" {
  Env.arguments = ["nowhere.json"]
  expect main() == 2 and Log.lines == [`one-edition: "nowhere.json": no such file or folder`]
}

test "a wrong answer from the old module is exit code 4" {
  OldModule.price_transfers.answer_next([])
  expect run_on(riverside) == 4 and Stdout.out == ""
  expect Log.lines
    == ["one-edition: the old module is wrong: it didn't give one price for each pair of schools"]
}
