// Runs the real main on a simulated machine. The tests here are of how it chooses the file and the
// day. Those of the commands are in commands/, by subject, and share these helpers.
import server/scenarios { move_clock, read_file, run_command, write_file }
import ./commands/shops { set_timetables, with_full_shop, with_shop }
import ./helpers { date }

// Runs a command that has to succeed, and returns what it printed.
pub fn output_of(command: Str) -> Text {
  result = run_command(command)
  expect result.stderr == "" and result.exit_code == 0
  result.stdout
}

// Runs a command that has to succeed, whatever it prints.
pub fn enter(entry: Str) { _ = output_of(entry) }

pub fn enter_all(entries: [Text]) {
  for entry in entries { enter(entry) }
}

pub fn enter_on(day: Str, entries: [Text]) { enter_all(entries.map(entry => "--on {day} {entry}")) }

// Runs a command that has to be refused and change nothing, and returns the reason.
pub fn refusal_of(command: Str, exit_code: u8 = 1) -> Text {
  before = read_file("parcels.json")
  result = run_command(command)
  expect result.exit_code == exit_code and result.stdout == ""
  expect read_file("parcels.json") == before
  result.stderr.trim_prefix("parcels: ").trim()
}

pub fn go_to(day: Str, time_of_day: Duration = 12h) {
  move_clock(date(day).start_of_day() + time_of_day - Clock.now())
}

pub fn edit_by_hand(was: Str, now: Str) {
  saved = read_file("parcels.json") else panic("it was saved")
  expect saved.contains(was)
  write_file("parcels.json", saved.replace(was, now))
}

// Plays the scene in an empty folder, from noon on this day.
pub fn with_no_shop(today: Str, scene: fn()) {
  scenarios.run(main, autostart: false, () => {
    go_to(today)
    scene()
  })
}

test "the option, and then the variable, chooses the file" with scenarios {
  with_shop(() => {
    enter("PARCELS_FILE=two.json shelf z --room 1")
    expect output_of("--file two.json status").contains("\nZ ")
    expect not output_of("PARCELS_FILE=two.json --file parcels.json status").contains("\nZ ")
    expect refusal_of("--file three.json {each("status", "remove-shelf a")}", 2)
      == "there's no shop in three.json; start one by adding a shelf"
  })
}

test "the day is the local one, unless an earlier one is given" with scenarios {
  with_shop(() => {
    go_to("2027-03-01", 23h)
    expect output_of("arrive swift p1 small Ann").contains("Thu 4 Mar")
    expect output_of("TZ=JST-9 arrive swift p2 small Bo").contains("Fri 5 Mar")
    expect output_of("arrive swift p3 small Cy --on 2027-02-27").contains("Tue 2 Mar")
  })
}

test "a parcel joins its van's pile only when its last day has ended" with scenarios {
  with_shop(() => {
    enter_all([
      "courier kite --days 9",
      "arrive swift p1 large Ann",
      "arrive swift p2 small Bo",
      "arrive kite p3 small Cy",
    ])
    go_to("2027-03-04", 23h + 59m)
    expect output_of("returns swift") == "SWIFT van, Thu 4 Mar 2027: 0 parcels to return\n"
    expect refusal_of("hand-over swift p1") == "P1 can be collected until the end of Thu 4 Mar 2027"
    go_to("2027-03-05", 0s)
    expect output_of("returns") == """
      SWIFT van, Fri 5 Mar 2027: 2 parcels to return
      [ ] shelf A  P2  Bo   small  last day Thu 4 Mar 2027
      [ ] shelf B  P1  Ann  large  last day Thu 4 Mar 2027

      KITE van, Fri 5 Mar 2027: 0 parcels to return

      """
  })
}

test "a van that doesn't call today still has a pile, and its next call" with scenarios {
  with_full_shop(() => {
    set_timetables()
    expect output_of("--on 2026-03-17 returns") == """
      SWIFT van, Tue 17 Mar 2026: 0 parcels to return

      KITE van, Tue 17 Mar 2026: 1 parcel to return
      [ ] shelf B  K1  Raj Patel  large  last day Mon 16 Mar 2026
      KITE next calls: Wed 18 Mar 2026.

      OWL van, Tue 17 Mar 2026: 1 parcel to return
      [ ] shelf A  O1  Eve Brown  small  last day Mon 16 Mar 2026

      """
    expect output_of("--on 2026-03-18 returns owl").ends_with("OWL next calls: Thu 19 Mar 2026.\n")
    expect output_of("--on 2026-03-17 hand-over kite").contains("1 parcel handed over")
    expect output_of("--on 2026-03-17 arrive kite k3 small Ann").contains("Tue 24 Mar 2026")
  })
}

test "no van calls on a closed day, so one may never call" with scenarios {
  with_shop(() => {
    enter("closed-weekly mon")
    heading = "SWIFT van, Mon 1 Mar 2027: 0 parcels to return\n"
    expect output_of("returns") == heading + "SWIFT next calls: Tue 2 Mar 2027.\n"
    enter("van swift mon")
    expect output_of("returns") == heading + "SWIFT next calls: never.\n"
  })
}

test "the pile goes by the shop's own midnight, and never by a later day" with scenarios {
  with_shop(() => {
    enter("arrive swift p1 small Ann")
    go_to("2027-03-05", 4h + 59m)  // It's still the 4th in New York.
    command = each("returns", "hand-over swift")
    expect not output_of("TZ=EST5 {command}").contains("P1")
    expect refusal_of("TZ=EST5 {command} --on 2027-03-05") == "--on can't be later than today"
    go_to("2027-03-05", 5h)
    expect not output_of("TZ=EST5 {command} --on 2027-03-04").contains("P1")
    expect output_of("TZ=EST5 {command}").contains("P1")
  })
}

test "a van takes some of its pile, or all of it" with scenarios {
  with_shop(() => {
    enter("courier kite --days 1")
    enter_all([
      "arrive swift p1 small Ann",
      "arrive swift p2 small Ann",
      "arrive swift p3 small Ann",
    ])

    go_to("2027-03-05")
    expect refusal_of("hand-over kite p1") == "P1 belongs to SWIFT"
    expect refusal_of("{each("returns", "hand-over")} owl") == "there's no courier OWL"
    expect output_of("hand-over swift p2") == """
      SWIFT van, Fri 5 Mar 2027: 1 parcel handed over
      [x] shelf A  P2  Ann  small  last day Thu 4 Mar 2027

      """
    enter("collect p1")  // The customer got there before the second van.
    expect output_of("hand-over swift").contains("1 parcel handed over\n[x] shelf B  P3")
    expect output_of("status").ends_with("0 on shelves, 0 in overflow, 1 collected, 2 returned.\n")
  })
}

test "a van takes a parcel once, though its code is scanned twice" with scenarios {
  with_no_shop("2026-03-31", () => {
    enter_on("2026-03-02", [
      "shelf a --room 2 --largest small",
      "courier swift --days 7",
      "arrive swift p1 small 'Ann Lee'",
      "arrive swift p2 small 'Bo Hardy'",
    ])

    expect refusal_of("hand-over swift p1 p1 p9") == "there's no parcel P9 in the shop"
    expect output_of("--on 2026-03-10 hand-over swift P1 p1") == """
      SWIFT van, Tue 10 Mar 2026: 1 parcel handed over
      [x] shelf A  P1  Ann Lee  small  last day Mon 9 Mar 2026

      """
  })
}

test "when the shop is closed tomorrow, the advice is for its next open day" with scenarios {
  with_shop(() => {
    enter("close 2027-03-02")
    expect output_of("tomorrow") == """
      The shop is closed tomorrow, so accept none.
      Wed 3 Mar 2027: accept 4 parcels.
      08:00 SWIFT: accept 4 (about 2 small, 1 medium, 1 large). Gone by then: 0 returned, 0 collected.
      There's no history yet, so no collections are expected.

      """
  })
}

test "a van that's timed after closing still calls" with scenarios {
  with_no_shop("2026-03-31", () => {
    enter_all([
      "shelf a --room 5 --largest small",
      "courier swift --days 7",
      "van swift --at 21:00",
    ])

    expect output_of("--on 2026-03-02 tomorrow") == """
      Tue 3 Mar 2026: accept 5 parcels.
      21:00 SWIFT: accept 5 (about 5 small, 0 medium, 0 large). Gone by then: 0 returned, 0 collected.
      There's no history yet, so no collections are expected.

      """
  })
}

test "until they're set, vans call at 08:00 with equal shares, in courier order" with scenarios {
  with_full_shop(() => {
    expect output_of("--on 2026-03-17 tomorrow") == """
      Wed 18 Mar 2026: accept 8 parcels.
      08:00 SWIFT: accept 3 (about 3 small, 0 medium, 0 large). Gone by then: 1 returned, 0 collected.
      08:00 KITE: accept 3 (about 1 small, 1 medium, 1 large). Gone by then: 3 returned, 0 collected.
      08:00 OWL: accept 2 (about 2 small, 0 medium, 0 large). Gone by then: 4 returned, 0 collected.
      Lately 14% of the parcels here leave each open day, going by 4 that left.

      """
  })
}

test "an early van gets only the room that there is by then" with scenarios {
  with_full_shop(() => {
    set_timetables()
    expect output_of("--on 2026-03-17 tomorrow") == """
      Wed 18 Mar 2026: accept 9 parcels.
      08:00 SWIFT: accept 5 (about 4 small, 1 medium, 0 large). Gone by then: 1 returned, 0 collected.
      16:00 KITE: accept 4 (about 3 small, 0 medium, 1 large). Gone by then: 3 returned, 2 collected.
      OWL next calls: Thu 19 Mar 2026.
      Lately 14% of the parcels here leave each open day, going by 4 that left.

      """
  })
}

test "after a closed day, the vans come in order of time" with scenarios {
  with_full_shop(() => {
    set_timetables()
    expect output_of("tomorrow") == """
      The shop is closed tomorrow, so accept none.
      Mon 23 Mar 2026: accept 8 parcels.
      08:00 SWIFT: accept 4 (about 4 small, 0 medium, 0 large). Gone by then: 1 returned, 0 collected.
      08:00 OWL: accept 1 (about 0 small, 1 medium, 0 large). Gone by then: 2 returned, 0 collected.
      16:00 KITE: accept 3 (about 2 small, 0 medium, 1 large). Gone by then: 4 returned, 0 collected.
      Lately 6% of the parcels here leave each open day, going by 4 that left.

      """
  })
}

test "a van isn't given the room that tidy will use to join a customer or avoid a lookalike"
    with scenarios {
  with_no_shop("2026-03-31", () => {
    (room_a, room_b, shelf, first, second) =
      each((2, 3, "b", "Ann Lee", "Ann Lee"), (3, 2, "a", "Ann Smith", "Jo Smyth"))
    enter_on("2026-03-02", [
      "shelf a --room {room_a} --largest small",
      "shelf b --room {room_b} --largest medium",
      "courier swift --days 3",
      "arrive swift p1 small 'Raj Patel'",
      "arrive swift p2 small 'Bo Hardy'",
      "arrive swift p4 medium 'Max Webb'",
      "collect p1 p2 p4",
      "arrive swift p3 small '{first}'",
      "move p3 {shelf}",
      "arrive swift p5 small '{second}'",
      "move p5 overflow",
    ])

    advice = """
      Tue 3 Mar 2026: accept 1 parcel.
      08:00 SWIFT: accept 1 (about 1 small, 0 medium, 0 large). Gone by then: 0 returned, 0 collected.
      After those, there's room for 2 more if they're small.
      There's no history yet, so no collections are expected.

      """
    expect output_of("--on 2026-03-02 tomorrow") == advice
    expect output_of("--on 2026-03-02 tidy") == "Move P5 ({second}) to shelf B.\n"
    expect output_of("--on 2026-03-02 tomorrow") == advice
  })
}

test "six parcels with a chance of 1 in 3 make two collections in a whole day" with scenarios {
  with_no_shop("2026-03-31", () => {
    enter_all([
      "shelf a --room 6 --largest small",
      "courier swift --days 7",
      "van swift --at 20:00",
      "--on 2026-03-02 arrive swift o1 small 'Ann Lee'",
      "--on 2026-03-02 arrive swift o2 small 'Ann Lee'",
      "--on 2026-03-03 collect o1",
      "--on 2026-03-04 collect o2",
    ])

    for number in 1..=6 {
      enter("--on 2026-03-05 arrive swift n{number} small 'Bo Hardy'")
    }

    expect output_of("--on 2026-03-05 tomorrow") == """
      Fri 6 Mar 2026: accept 2 parcels.
      20:00 SWIFT: accept 2 (about 2 small, 0 medium, 0 large). Gone by then: 0 returned, 2 collected.
      Lately 67% of the parcels here leave each open day, going by 2 that left.

      """
  })
}

// Three parcels came on Saturday 7 March 2026, and were collected that Sunday. It's now Thursday,
// and four more fill the shelf.
fn with_sunday_trade(scene: fn()) {
  with_no_shop("2026-03-12", () => {
    enter_all([
      "shelf a --room 4 --largest small",
      "courier swift --days 7",
      "van swift --at 20:00",
    ])

    for number in 1..=3 {
      enter("--on 2026-03-07 arrive swift o{number} small 'Ann Lee'")
    }

    enter("--on 2026-03-08 collect o1 o2 o3")
    for number in 1..=4 { enter("arrive swift n{number} small 'Bo Hardy'") }

    scene()
  })
}

const advice_from_sunday = """
  Fri 13 Mar 2026: accept 3 parcels.
  20:00 SWIFT: accept 3 (about 3 small, 0 medium, 0 large). Gone by then: 0 returned, 3 collected.
  Lately 100% of the parcels here leave each open day, going by 3 that left.

  """

test "closing Sundays from now on keeps what was learned on one" with scenarios {
  with_sunday_trade(() => {
    expect output_of("tomorrow") == advice_from_sunday
    expect output_of("closed-weekly sun") == "Closed every sun.\n"
    expect output_of("tomorrow") == advice_from_sunday
  })
}

test "a Sunday that was open stays so through later weekly changes, unless it's closed by date"
    with scenarios {
  with_sunday_trade(() => {
    enter("closed-weekly sun")
    for weekdays in ["", "sun", each("", "sun", "mon")] {
      enter("closed-weekly {weekdays}")
      expect output_of("tomorrow") == advice_from_sunday
    }

    enter("close 2026-03-08")
    enter("closed-weekly {each("", "sun")}")
    expect output_of("tomorrow")
      .ends_with("There's no history yet, so no collections are expected.\n")
    enter("reopen 2026-03-08")
    expect output_of("tomorrow") == advice_from_sunday
  })
}

test "a Sunday that stays open for tomorrow is still closed for a holding period" with scenarios {
  with_sunday_trade(() => {
    enter("courier kite --days 7 --counting open")
    enter("--on 2026-03-07 arrive kite k1 small Cy")
    expect output_of("closed-weekly sun").contains("K1  until Mon 16 Mar 2026")
    enter("closed-weekly")
    expect output_of("--on 2026-03-07 arrive kite k2 small Di").contains("Sun 15 Mar 2026")
  })
}

test "in a file from before days were kept open, a closed weekday's past dates stay closed"
    with scenarios {
  with_sunday_trade(() => {
    edit_by_hand(
      `"closed_weekdays":[],"closed_days":[],"kept_open":[],"overruled":[]`,
      `"closed_weekdays":["sun"],"closed_days":[]`,
    )
    for weekdays in ["sun", "", "sun"] {
      enter("closed-weekly {weekdays}")
      expect output_of("tomorrow").contains("There's no history yet")
    }
  })
}

// It's Tuesday 17 March 2026, when OWL's van doesn't call. OWL's and KITE's parcels are due back,
// SWIFT's aren't, and SWFIT was a slip.
fn with_four_couriers(scene: fn()) {
  with_no_shop("2026-03-17", () => {
    enter_all([
      "shelf a --room 3 --largest small",
      "shelf b --room 8",
      "courier owl --days 10 --counting open --count-arrival-day",
      "courier swift --days 7",
      "courier swfit --days 7",
      "courier kite --days 5 --counting working",
      "closed-weekly sun",
      "van owl mon wed --at 16:00 --share 5",
      "no-van owl 2026-03-18",
      "--on 2026-03-05 arrive owl o1 small 'Eve Brown'",
      "--on 2026-03-05 arrive owl o2 small 'Eve Brown'",
      "--on 2026-03-05 arrive owl o3 large 'Raj Patel'",
      "--on 2026-03-05 arrive owl o4 medium 'Zoe Quinn'",
      "move o4 overflow",
      "--on 2026-03-06 collect o1",
      "--on 2026-03-09 arrive kite k1 medium 'Max Webb'",
      "--on 2026-03-14 arrive swift s1 medium 'Ann Lee'",
      "--on 2026-03-16 arrive swift s2 medium 'Bo Hardy'",
    ])

    scene()
  })
}

test "a removed courier's van takes its parcels, and its past ones stay on record" with scenarios {
  with_four_couriers(() => {
    expect output_of("remove-courier swfit")
      == "SWFIT van, Tue 17 Mar 2026: 0 parcels handed over\nCourier SWFIT is removed.\n"
    expect output_of("remove-courier owl") == """
      OWL van, Tue 17 Mar 2026: 3 parcels handed over
      [x] overflow  O4  Zoe Quinn  medium  last day Mon 16 Mar 2026
      [x] shelf A   O2  Eve Brown  small   last day Mon 16 Mar 2026
      [x] shelf B   O3  Raj Patel  large   last day Mon 16 Mar 2026
      There's shelf room for something in overflow: run `parcels tidy`.
      Courier OWL is removed.

      """
    expect output_of("tomorrow") == """
      Wed 18 Mar 2026: accept 2 parcels.
      08:00 SWIFT: accept 1 (about 0 small, 1 medium, 0 large). Gone by then: 0 returned, 0 collected.
      08:00 KITE: accept 1 (about 1 small, 0 medium, 0 large). Gone by then: 1 returned, 0 collected.
      After those, there's room for 4 more if they're small.
      Lately 3% of the parcels here leave each open day, going by 1 that left.

      """
    expect output_of("find brown") == """
      collected Fri 6 Mar 2026  Eve Brown  O1  OWL  small
      returned Tue 17 Mar 2026  Eve Brown  O2  OWL  small

      """
    expect output_of("status")
      .ends_with("Received 7: 2 on shelves, 1 in overflow, 1 collected, 3 returned.\n")
  })
}

test "a removed courier is no longer listed, and is unknown to every command" with scenarios {
  with_four_couriers(() => {
    enter("remove-courier owl")
    for report in ["status", "returns", "tomorrow"] { expect not output_of(report).contains("OWL") }

    for command in [
      "remove-courier owl",
      "put-back O1",
      "put-back O2",
      "arrive owl o5 small Ann",
      "correct s1 --courier owl",
      "returns owl",
      "hand-over owl",
      "van owl mon",
      "no-van owl 2026-03-18 --undo",
    ] {
      expect refusal_of(command) == "there's no courier OWL"
    }
  })
}

test "a courier that's added again is a new one, last in order" with scenarios {
  with_four_couriers(() => {
    enter_all(["remove-courier swfit", "remove-courier owl"])

    expect output_of("courier owl --days 5")
      == "OWL parcels are held for 5 calendar days after arrival.\n"
    expect output_of("tomorrow") == """
      Wed 18 Mar 2026: accept 2 parcels.
      08:00 SWIFT: accept 1 (about 0 small, 1 medium, 0 large). Gone by then: 0 returned, 0 collected.
      08:00 KITE: accept 1 (about 1 small, 0 medium, 0 large). Gone by then: 1 returned, 0 collected.
      08:00 OWL: accept 0 (about 0 small, 0 medium, 0 large). Gone by then: 1 returned, 0 collected.
      After those, there's room for 4 more if they're small.
      Lately 3% of the parcels here leave each open day, going by 1 that left.

      """
    expect output_of("status")
      .contains("OWL calls mon, tue, wed, thu, fri, sat, sun at 08:00, share 1.\n\n")
    expect output_of("put-back o1").contains("Collect by Mon 16 Mar 2026")
  })
}

test "a courier isn't removed until the last day of each of its parcels has ended" with scenarios {
  with_four_couriers(() => {
    // S1 is due back from the 22nd, and a refusal doesn't hand that over either.
    for _ in 17..=23 {
      expect refusal_of("remove-courier swift")
        == "SWIFT can't be removed yet: S2 can be collected until the end of Mon 23 Mar 2026"
      move_clock(24h)
    }

    expect refusal_of("--on {each("2026-03-23", "2026-03-01")} remove-courier swift").contains("S2")
    expect output_of("remove-courier swift").contains("2 parcels handed over")
  })
}

test "a mistyped courier can be removed once its parcel is corrected or collected" with scenarios {
  with_four_couriers(() => {
    enter("arrive swfit s3 small 'Cal Webb'")
    expect refusal_of("remove-courier swfit").contains("S3")
    enter(each("correct s3 --courier swift", "collect s3"))
    expect output_of("remove-courier swfit").contains("0 parcels handed over")
  })
}

test "the only courier can be removed, even on a closed day" with scenarios {
  with_shop(() => {
    enter("close 2027-03-01")
    enter("remove-courier swift")
    expect output_of("returns") == "There are no couriers yet.\n"
    expect output_of("tomorrow").starts_with("Tue 2 Mar 2027: accept 0 parcels.\n")
  })
}
