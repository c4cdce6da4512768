// These tests run the real main on a simulated machine.
import server/scenarios { CommandResult, read_file, run_command, write_file }

// Runs a command that has to succeed, and returns what it printed.
fn output_of(command: Str) -> Text {
  result = run_command(command)
  expect result.stderr == "" and result.exit_code == 0
  result.stdout
}

// Runs a command that has to be refused and change nothing, and returns the reason.
fn refusal_of(command: Str, exit_code: u8 = 1) -> Text {
  before = read_file("parcels.json")
  result = run_command(command)
  expect result.exit_code == exit_code and result.stdout == ""
  expect read_file("parcels.json") == before
  result.stderr.trim_prefix("parcels: ").trim()
}

fn with_shop(scene: fn()) {
  scenarios.run(main, autostart: false, () => {
    _ = output_of("shelf a --room 2 --largest small")
    _ = output_of("shelf b --room 6")
    _ = output_of("courier swift --days 3")
    scene()
  })
}

test "shelves and couriers are remembered" with scenarios {
  with_shop(() => {
    expect output_of("shelf c --room 1") == "Shelf C has 1 space, for parcels up to large.\n"
    expect output_of("remove-shelf C") == "Shelf C is removed.\n"
    expect output_of("courier kite --days 5 --counting working --count-arrival-day")
      == "KITE parcels are held for 5 working days, counting the day of arrival.\n"
    expect output_of("status") == """
      Shelf  Up to  Parcels  Spaces used
      A      small        0       0 of 2
      B      large        0       0 of 6

      Courier  Holds for
      SWIFT    3 calendar days after arrival
      KITE     5 working days, counting the day of arrival

      Received 0: 0 on shelves, 0 in overflow, 0 collected, 0 returned.

      """
  })
}

test "a wrong setup is refused" with scenarios {
  with_shop(() => {
    expect refusal_of("remove-shelf z") == "there's no shelf Z"
    expect refusal_of("shelf c --room 0", 2).contains("--room")
    expect refusal_of("courier kite --days 0", 2).contains("has to be at least 1")
    expect refusal_of("shelf ' ' --room 1", 2).contains("isn't blank")
  })
}

test "the option, and then the variable, chooses the file" with scenarios {
  with_shop(() => {
    _ = output_of("PARCELS_FILE=two.json shelf z --room 1")
    expect output_of("--file two.json status").contains("\nZ ")
    expect not output_of("PARCELS_FILE=two.json --file parcels.json status").contains("\nZ ")
    expect refusal_of("--file three.json {each("status", "remove-shelf a")}", 2)
      == "there's no shop in three.json; start one by adding a shelf"
  })
}

test "a damaged file is never saved over" with scenarios {
  with_shop(() => {
    write_file("parcels.json", each("", `{"shelves":`, `{"newer":1}`))
    expect refusal_of("shelf c --room 1", 2).starts_with("parcels.json is damaged")
  })
}
