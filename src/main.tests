// These tests run the real main, with a fake disk and fake streams.
import glue
import json
import sim
import system { FakeDisk, FakeEnv, FakeLog, FakeStdout }
import ./inventory { Inventory }
import ./plan { Delivery }
import ./samples { random_inventory }

const riverside: [u8] = embed "../examples/riverside.json"
const riverside_report: [u8] = embed "../examples/riverside.txt"
const districts = embed "../test/districts/"

with Env = FakeEnv.new(),
  Fs, Disk = FakeDisk.new(),
  Log = FakeLog.new(),
  Stdout, Console = FakeStdout.new()

fn run_on(source: [u8]) -> u8 {
  Fs.files["district.json"] = copy source
  Env.arguments = ["district.json"]
  main()
}

test "the example gives its report" {
  expect run_on(riverside) == 0 and Stdout.out == riverside_report
}

fn district_file(name: Str) -> List<u8> {
  (_, contents) = districts.first_where(file => file.0 == name) else panic("there's no {name}")
  copy contents
}

// Each of these districts has just one best plan, so the whole report is compared.
fn expect_report(name: Str, effort: Effort) {
  expect report_on(district_file("{name}.json"), effort) == district_file("{name}.txt").utf8_lossy()
}

test "schools that have just what they need send nothing" { expect_report("settled", each(0, 100)) }

test "one more student gets one more book, and nothing is sent" {
  set_time_limit(120s)
  expect_report("one_more_student", each(0, 100))
}

test "a new class gets the spare books from next door, and nothing else is sent" {
  set_time_limit(120s)
  expect_report(each("new_class", "new_class_with_trips"), 100)
}

test "spare and damaged copies don't unsettle a district" {
  expect_report("settled_with_spares", 0)
}

test "a school with 12 classes to choose for supplies itself" { expect_report("twelve_choices", 0) }

test "a school with 13 classes to choose for doesn't lift the limits on cost" {
  expect_report(each("thirteen_choices", "thirteen_choices_one_short"), 100)
}

test "beside such a school, teachers are still joined within those limits" {
  expect_report("thirteen_choices_free_trade", 100)
}

test "books stay where they are even if freight is free" { expect_report("free_freight", 0) }

test "a school that could supply itself still trades books if that's cheaper for the district" {
  expect_report("cheaper_by_sending", each(0, 100))
}

test "an edition that's out of print is used up, but not bought" {
  expect_report("out_of_print", 100)
}

test "trips are listed for the driver, and counted in both plans' costs" {
  expect_report("riverside_with_trips", 100)
}

test "a trip that only pays for both directions together is made" {
  expect_report("one_trip_both_ways", 100)
}

test "a book is bought if its trip would cost more" { expect_report("cheaper_to_buy", 100) }
test "one distant sender beats two near ones" { expect_report("one_distant_sender", 100) }
test "a school sends its own copies on, and gets others" { expect_report("sending_on", 100) }
test "a trip whose charge is $0.00 is listed" { expect_report("free_trip", 100) }

test "if both rates for trips are zero, the report says nothing of them" {
  expect run_on(riverside.replace("0.12", `0.12, "per_trip": 0, "per_trip_mile": 0`)) == 0
  expect Stdout.out == riverside_report
}

test "a failure in pricing the trips is exit code 4" {
  OldModule.price_trips.answer_next(glue.LibraryError { message: "KeyError" })
  expect run_on(district_file("free_trip.json")) == 4 and Stdout.out == ""
}

test "a negative charge for a trip is exit code 1" {
  expect run_on(district_file("fifteen_schools.json").replace(`"per_trip": 25`, `"per_trip": -25`))
    == 1
  expect Stdout.out == "" and Log.lines[0].contains("per_trip")
}

test "a teacher's classes get one edition, even if that takes more shipping or buying" {
  expect_report(each("teacher_by_shipping", "teacher_by_buying", "teacher_with_trips"), 100)
}

test "a teacher gets the spare books from next door, and nothing else is sent" {
  set_time_limit(120s)
  expect_report("teacher_among_settled", 100)
}

test "one teacher who can't be kept together gets nobody else split" {
  set_time_limit(120s)
  expect_report("one_teacher_too_dear", 100)
}

test "each of the limits on cost can split a teacher" {
  name = each("split_by_old_plan", "split_by_going_without_shipping", "split_by_plan_without_trips")
  expect_report(name, 100)
}

test "other classes make room for a teacher's" { expect_report("teacher_for_free", each(0, 100)) }

test "teachers with one class each are planned as ever, whatever their names" {
  expect_report("teacher_namesakes", 100)
}

test "teachers whose classes have no edition in common are named" {
  expect_report("teachers_without_common_edition", 100)
}

test "if those are the only teachers, the report is the same but for their names" {
  expect run_on(riverside.replace(`"Fong"`, `"Fong", "teacher": "Evans"`)) == 0
  expect Stdout.out == riverside_report

  source = district_file("teachers_without_common_edition.json").replace(`"teacher": "Fong", `, "")
  unnamed = source.replace(`"teacher": "Ortiz", `, "").replace(`"teacher": "Diaz", `, "")
  expect report_on(source, 100)
    == report_on(unnamed, 100)
      + "Ortiz at Adams has more than one edition.\nDiaz at Adams has more than one edition.\n"
}

test "a blank teacher is exit code 1" {
  source = district_file("teacher_by_shipping.json")
    .replace(`"Evans", "students": 28`, `" ", "students": 28`)
  expect run_on(source) == 1 and Stdout.out == "" and Log.lines[0].contains("blank")
}

test "a teacher can have more students than one class may" {
  source = `
    {"editions": [{"name": "free", "price": 0}], "freight": {"per_copy": 0, "per_copy_mile": 0},
     "schools": [{"name": "Adams", "latitude": 0, "longitude": 0, "classes": [
       {"name": "A", "teacher": "Diaz", "students": 1000000000, "accepts": ["free"]},
       {"name": "B", "teacher": "Diaz", "students": 73741823, "accepts": ["free"]}]}]}
    `
  expect run_on(source) == 0 and Stdout.out.contains("  1,073,741,823  $0.00  $0.00\n")
  expect run_on(source.replace("73741823", "73741824")) == 1
}

test "an empty district has nothing to send or buy" {
  expect run_on(`{"editions": [], "freight": {"per_copy": 0, "per_copy_mile": 0}, "schools": []}`)
    == 0
  expect Stdout.out.contains("Packing lists\n  None.\n\nPurchases\n  None.\n")
  expect Stdout.out.ends_with("The old plan is valid too. The new one saves $0.00.\n")
}

// One class, with no books, and one edition at the highest price.
fn dearest_district(students: Int) -> Text {
  template = `
    {"editions": [{"name": "gilt", "price": 1000000000}],
     "freight": {"per_copy": 0, "per_copy_mile": 0},
     "schools": [{"name": "Adams", "latitude": 0, "longitude": 0,
       "classes": [{"name": "Diaz", "students": COUNT, "accepts": ["gilt"]}]}]}
    `
  template.replace("COUNT", "{students}")
}

test "a district just inside the limit on totals is planned exactly" {
  expect run_on(dearest_district(3394)) == 0
  expect Stdout.out.contains(
    "Adams       gilt      3,394  $1,000,000,000.00  $3,394,000,000,000.00\n"
  )
}

test "one more student takes it past the limit" {
  expect run_on(dearest_district(3395)) == 1 and Stdout.out == ""
  expect Log.lines[0].contains("too high to add up exactly")
}

test "a small district's file gets a plan that's confirmed as the cheapest" (seed: u32) {
  output = report_on(json.encode(random_inventory(seed)), 1)
  expect output.contains("\nNo valid plan costs less than the new one.\n")
}

test "a plan that costs nothing is called the cheapest, however many classes have a choice" {
  classes = List.filled_by(
    49,
    at => `{"name": "AT", "students": 1, "accepts": ["a", "b"]}`.replace("AT", "{at}"),
  )
  template = `
    {"editions": [{"name": "a", "price": 50}, {"name": "b", "price": 50}],
     "freight": {"per_copy": 1, "per_copy_mile": 0},
     "schools": [{"name": "Adams", "latitude": 0, "longitude": 0,
       "books": [{"edition": "a", "copies": 49}], "classes": [CLASSES]}]}
    `
  expect run_on(template.replace("CLASSES", classes.join(", "))) == 0
  expect Stdout.out.contains("  New      $0.00      $0.00  $0.00\n")
  expect Stdout.out.contains("\nNo valid plan costs less than the new one.\n")
}

test "a mistake in the file is exit code 1" {
  expect run_on(riverside.replace("Baker", "Adams")) == 1 and Stdout.out == ""
  expect Log.lines == [`one-edition: district.json: two schools are named "Adams"`]
}

test "a misspelled field is exit code 1" {
  source = district_file("split_by_old_plan.json").replace("26}", `26, "conditon": "damaged"}`)
  expect run_on(source) == 1 and Stdout.out == "" and Log.lines[0].contains("conditon")
}

test "accepting an edition that isn't listed is exit code 1" {
  source = district_file("split_by_old_plan.json")
    .replace(`22, "accepts": ["2016", "2022"]`, `22, "accepts": ["2016", "2023"]`)
  expect run_on(source) == 1 and Stdout.out == "" and Log.lines[0].contains("2023")
}

test "a negative effort is exit code 2" {
  Fs.files["district.json"] = district_file("split_by_old_plan.json")
  Env.arguments = ["--effort", "-1", "district.json"]
  expect main() == 2 and Stdout.out == "" and Log.lines[0].contains("--effort")
}

test "a missing file is exit code 2" {
  Env.arguments = ["nowhere.json"]
  expect main() == 2 and Log.lines == [`one-edition: "nowhere.json": no such file or folder`]
}

test "a wrong answer from the old module is exit code 4" {
  OldModule.price_transfers.answer_next([])
  expect run_on(riverside) == 4 and Stdout.out == ""
  expect Log.lines
    == ["one-edition: the old module is wrong: it didn't give one price for each pair of schools"]
}

type Stage = counting | pricing | filling

test "an exception in any stage of the old module is exit code 4" {
  error = glue.LibraryError { message: "KeyError" }
  match each(Stage.all) {
    :counting => OldModule.count_usable.answer_next(error)
    :pricing => OldModule.price_transfers.answer_next(error)
    :filling => OldModule.fill_shortages.answer_next(error)
  }

  expect run_on(riverside) == 4 and Stdout.out == ""
  expect Log.lines == ["one-edition: the old module failed: KeyError"]
}

// A call of the real module panics if Python dies, or returns a number that doesn't fit the
// result's type, such as a price of -1 or 1.5 cents.
type CrashingModule { stage: Stage }

CrashingModule is OldModule {
  fn count_usable(self, listed: Inventory) -> List<List<Size>> {
    if @stage is :counting { panic("Python died") }
    List.filled(listed.schools.size, List.filled(listed.editions.size, Size(0)))
  }

  fn price_transfers(self, listed: Inventory) -> List<List<Size>> {
    if @stage is :pricing { panic("Python died") }
    List.filled(listed.schools.size, List.filled(listed.schools.size, Size(0)))
  }

  fn price_trips(self, _listed: Inventory) -> List<List<Size>> { panic("Python died") }
  fn fill_shortages(self, _listed: Inventory) -> List<Delivery> { panic("Python died") }
}

test "a crash in any stage of the old module is exit code 4" {
  sim.allow_panics(1)
  with OldModule = CrashingModule { stage: each(Stage.all) } {
    expect run_on(riverside) == 4 and Stdout.out == ""
  }

  expect Log.lines == [
    "one-edition: the old module failed: it crashed, or gave a number that's fractional or out of range",
  ]
}
