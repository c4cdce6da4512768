// Runs the real main on a simulated machine. The tests here are of how it chooses the file and the
// day. Those of the commands are in commands/, by subject, and share these helpers.
import server/scenarios { move_clock, read_file, run_command, write_file }
import ./commands/shops { with_shop }
import ./helpers { date }

// Runs a command that has to succeed, and returns what it printed.
pub fn output_of(command: Str) -> Text {
  result = run_command(command)
  expect result.stderr == "" and result.exit_code == 0
  result.stdout
}

// Runs a command that has to succeed, whatever it prints.
pub fn enter(entry: Str) { _ = output_of(entry) }

pub fn enter_all(entries: [Text]) {
  for entry in entries { enter(entry) }
}

pub fn enter_on(day: Str, entries: [Text]) { enter_all(entries.map(entry => "--on {day} {entry}")) }

// Runs a command that has to be refused and change nothing, and returns the reason.
pub fn refusal_of(command: Str, exit_code: u8 = 1) -> Text {
  before = read_file("parcels.json")
  result = run_command(command)
  expect result.exit_code == exit_code and result.stdout == ""
  expect read_file("parcels.json") == before
  result.stderr.trim_prefix("parcels: ").trim()
}

pub fn go_to(day: Str, time_of_day: Duration = 12h) {
  move_clock(date(day).start_of_day() + time_of_day - Clock.now())
}

pub fn edit_by_hand(was: Str, now: Str) {
  saved = read_file("parcels.json") else panic("it was saved")
  expect saved.contains(was)
  write_file("parcels.json", saved.replace(was, now))
}

// Plays the scene in an empty folder, from noon on this day.
pub fn with_no_shop(today: Str, scene: fn()) {
  scenarios.run(main, autostart: false, () => {
    go_to(today)
    scene()
  })
}

test "the option, and then the variable, chooses the file" with scenarios {
  with_shop(() => {
    enter("PARCELS_FILE=two.json shelf z --room 1")
    expect output_of("--file two.json status").contains("\nZ ")
    expect not output_of("PARCELS_FILE=two.json --file parcels.json status").contains("\nZ ")
    expect refusal_of("--file three.json {each("status", "remove-shelf a")}", 2)
      == "there's no shop in three.json; start one by adding a shelf"
  })
}

test "the day is the local one, unless an earlier one is given" with scenarios {
  with_shop(() => {
    go_to("2027-03-01", 23h)
    expect output_of("arrive swift p1 small Ann").contains("Thu 4 Mar")
    expect output_of("TZ=JST-9 arrive swift p2 small Bo").contains("Fri 5 Mar")
    expect output_of("arrive swift p3 small Cy --on 2027-02-27").contains("Tue 2 Mar")
  })
}
