// Runs the real main on a simulated machine. The tests here are of how it chooses the file and the
// day. Those of the commands are in commands/, by subject, and share these helpers.
import server/scenarios { move_clock, read_file, run_command, write_file }
import ./commands/shops { set_timetables, with_full_shop, with_shop, with_stocked_shop }
import ./helpers { date }

// Runs a command that has to succeed, and returns what it printed.
pub fn output_of(command: Str) -> Text {
  result = run_command(command)
  expect result.stderr == "" and result.exit_code == 0
  result.stdout
}

// Runs a command that has to succeed, whatever it prints.
pub fn enter(entry: Str) { _ = output_of(entry) }

pub fn enter_all(entries: [Text]) {
  for entry in entries { enter(entry) }
}

pub fn enter_on(day: Str, entries: [Text]) { enter_all(entries.map(entry => "--on {day} {entry}")) }

// Runs a command that has to be refused and change nothing, and returns the reason.
pub fn refusal_of(command: Str, exit_code: u8 = 1) -> Text {
  before = read_file("parcels.json")
  result = run_command(command)
  expect result.exit_code == exit_code and result.stdout == ""
  expect read_file("parcels.json") == before
  result.stderr.trim_prefix("parcels: ").trim()
}

pub fn go_to(day: Str, time_of_day: Duration = 12h) {
  move_clock(date(day).start_of_day() + time_of_day - Clock.now())
}

pub fn edit_by_hand(was: Str, now: Str) {
  saved = read_file("parcels.json") else panic("it was saved")
  expect saved.contains(was)
  write_file("parcels.json", saved.replace(was, now))
}

// Plays the scene in an empty folder, from noon on this day.
pub fn with_no_shop(today: Str, scene: fn()) {
  scenarios.run(main, autostart: false, () => {
    go_to(today)
    scene()
  })
}

test "the option, and then the variable, chooses the file" with scenarios {
  with_shop(() => {
    enter("PARCELS_FILE=two.json shelf z --room 1")
    expect output_of("--file two.json status").contains("\nZ ")
    expect not output_of("PARCELS_FILE=two.json --file parcels.json status").contains("\nZ ")
    expect refusal_of("--file three.json {each("status", "remove-shelf a")}", 2)
      == "there's no shop in three.json; start one by adding a shelf"
  })
}

test "the day is the local one, unless an earlier one is given" with scenarios {
  with_shop(() => {
    go_to("2027-03-01", 23h)
    expect output_of("arrive swift p1 small Ann").contains("Thu 4 Mar")
    expect output_of("TZ=JST-9 arrive swift p2 small Bo").contains("Fri 5 Mar")
    expect output_of("arrive swift p3 small Cy --on 2027-02-27").contains("Tue 2 Mar")
  })
}

test "an arrival with last year typed in --on is refused" with scenarios {
  with_stocked_shop(() => {
    expect refusal_of("--on 2025-03-03 arrive swift S3 small 'Raj Patel'").contains("--long")
  })
}

test "an arrival needs --long 32 days before the latest, even one that has left" with scenarios {
  with_shop(() => {
    enter("arrive swift p1 small Ann --on 2026-03-01")  // There's nothing to compare with.
    enter("arrive swift p2 small Bo --on 2027-02-10")
    enter(each("find p2", "collect p2", "hand-over swift p2"))
    enter("arrive swift p3 small Cy --on 2027-01-10")
    expect refusal_of("arrive swift p4 small Di --on 2027-01-09")
      == "that's more than 31 days before the latest arrival, so add --long if it's right"
    expect output_of("arrive swift p4 small Di --on 2027-01-09 --long").contains("Tue 12 Jan 2027")
  })
}

test "closed days extend the parcels that they affect" with scenarios {
  with_shop(() => {
    enter_all([
      "courier kite --days 3 --counting open",
      "arrive swift p1 small Ann",
      "arrive kite p2 large Bo",
    ])
    expect output_of("close 2027-03-02 2027-03-03") == """
      Closed from Tue 2 Mar 2027 to Wed 3 Mar 2027.
      Now held for longer:
        shelf B  Bo  P2  until Sat 6 Mar 2027

      """
    expect output_of("closed-weekly sun sat") == """
      Closed every sat, sun.
      Now held for longer:
        shelf B  Bo  P2  until Mon 8 Mar 2027

      """
    expect output_of("reopen 2027-03-02")
      == "Usual opening on Tue 2 Mar 2027. The last days that were promised still stand.\n"
    expect output_of("status").contains("\nClosed every sat, sun.\nClosed on Wed 3 Mar 2027.\n\n")
    expect output_of("closed-weekly") == "Open all week.\n"
  })
}

test "a day that was closed still is after the weekly closed day has moved" with scenarios {
  with_shop(() => {
    enter("courier kite --days 5 --counting open")
    enter("closed-weekly sun")
    go_to("2027-03-05")
    expect output_of("arrive kite p1 small Ann").contains("Thu 11 Mar")
    go_to(each("2027-03-07", "2027-03-08"), 20h)
    expect output_of("closed-weekly wed")
      .starts_with("Closed every wed.\nDays that were closed, up to today, stay closed.\n")

    // The shop was shut on Sunday and on Wednesday, so Friday is Ann's fifth open day.
    go_to("2027-03-12")
    expect output_of("returns kite") == "KITE van, Fri 12 Mar 2027: 0 parcels to return\n"
    expect output_of("find p1").ends_with("until Fri 12 Mar 2027\n")
  })
}

test "a past weekly closed day counts for a parcel that's put back, until it's reopened"
    with scenarios {
  with_shop(() => {
    enter("courier kite --days 5 --counting open")
    enter("closed-weekly sun")
    go_to("2027-03-05")
    enter_all(["arrive kite p1 small Ann", "collect p1"])

    go_to("2027-03-08")
    enter("closed-weekly wed")
    was_open = each(false, true)
    if was_open { enter("reopen 2027-03-07") }
    expect output_of("put-back p1").contains(if was_open { "Thu 11 Mar" } else { "Fri 12 Mar" })
  })
}

test "a closure lists each parcel whose label is out of date, wherever it is" with scenarios {
  with_shop(() => {
    enter_all([
      "arrive swift p1 small Ann",
      "arrive swift p2 large Bo",
      "arrive swift p3 large Cy",
      "arrive swift p4 small Di",
    ])

    enter("collect p4")
    expect output_of("close 2027-03-04") == """
      Closed on Thu 4 Mar 2027.
      Now held for longer:
        shelf A   Ann  P1  until Fri 5 Mar 2027
        shelf B   Bo   P2  until Fri 5 Mar 2027
        overflow  Cy   P3  until Fri 5 Mar 2027

      """
  })
}

test "a closure that looks like a slip is refused" with scenarios {
  with_shop(() => {
    expect refusal_of("close 2027-03-05 2027-03-04") == "the last day is before the first"
    expect refusal_of("close 2027-03-01 2027-04-01").contains("--long")
    expect refusal_of("reopen 2027-03-05").starts_with("no closure was entered")
    expect refusal_of("closed-weekly mon tue wed thu fri sat sun").contains("has to open")
    enter("close 2027-03-01 2027-03-31")
    enter("close 2027-03-01 2027-04-01 --long")
  })
}

test "listing the open days as the closed ones is refused" with scenarios {
  with_stocked_shop(() => {
    expect refusal_of("closed-weekly tue wed thu fri sat sun").contains("--long")
  })
}

test "a slip in a courier's days is refused" with scenarios {
  with_stocked_shop(() => {
    expect refusal_of("courier {each("kite", "new")} --days {each(32, 700)}").contains("--long")
  })
}

test "closed-weekly needs --long to put off any last day by 32 days, but not by 31" with scenarios {
  with_shop(() => {
    enter("courier kite --days 6 --counting open")
    enter_all([
      "arrive swift p1 small Ann",
      "arrive kite p2 small Ann",
      "arrive kite p3 small Ann",
      "arrive swift p4 small Ann",
    ])

    enter("collect p3")  // Nothing is promised for a parcel that has left.
    only_mondays = "closed-weekly tue wed thu fri sat sun"
    enter("correct p2 --until 2027-03-11")
    expect refusal_of(only_mondays)
      == "that puts off a last day by more than 31 days, so add --long if it's right"
    is_confirmed = each(false, true)
    if not is_confirmed { enter("correct p2 --until 2027-03-12") }
    expect output_of(if is_confirmed { "{only_mondays} --long" } else { only_mondays })
      .contains("P2  until Mon 12 Apr 2027")
  })
}

test "a courier that's saved with more than 31 days goes on working" with scenarios {
  with_shop(() => {
    enter("courier kite --days 31")
    enter("courier kite --days 40 --long")
    expect output_of("arrive kite p1 small Ann").contains("Sat 10 Apr 2027")
    expect refusal_of("courier kite --days 40 --counting open").contains("--long")
  })
}

test "a parcel joins its van's pile only when its last day has ended" with scenarios {
  with_shop(() => {
    enter_all([
      "courier kite --days 9",
      "arrive swift p1 large Ann",
      "arrive swift p2 small Bo",
      "arrive kite p3 small Cy",
    ])
    go_to("2027-03-04", 23h + 59m)
    expect output_of("returns swift") == "SWIFT van, Thu 4 Mar 2027: 0 parcels to return\n"
    expect refusal_of("hand-over swift p1") == "P1 can be collected until the end of Thu 4 Mar 2027"
    go_to("2027-03-05", 0s)
    expect output_of("returns") == """
      SWIFT van, Fri 5 Mar 2027: 2 parcels to return
      [ ] shelf A  P2  Bo   small  last day Thu 4 Mar 2027
      [ ] shelf B  P1  Ann  large  last day Thu 4 Mar 2027

      KITE van, Fri 5 Mar 2027: 0 parcels to return

      """
  })
}

test "a van that doesn't call today still has a pile, and its next call" with scenarios {
  with_full_shop(() => {
    set_timetables()
    expect output_of("--on 2026-03-17 returns") == """
      SWIFT van, Tue 17 Mar 2026: 0 parcels to return

      KITE van, Tue 17 Mar 2026: 1 parcel to return
      [ ] shelf B  K1  Raj Patel  large  last day Mon 16 Mar 2026
      KITE next calls: Wed 18 Mar 2026.

      OWL van, Tue 17 Mar 2026: 1 parcel to return
      [ ] shelf A  O1  Eve Brown  small  last day Mon 16 Mar 2026

      """
    expect output_of("--on 2026-03-18 returns owl").ends_with("OWL next calls: Thu 19 Mar 2026.\n")
    expect output_of("--on 2026-03-17 hand-over kite").contains("1 parcel handed over")
    expect output_of("--on 2026-03-17 arrive kite k3 small Ann").contains("Tue 24 Mar 2026")
  })
}

test "no van calls on a closed day, so one may never call" with scenarios {
  with_shop(() => {
    enter("closed-weekly mon")
    heading = "SWIFT van, Mon 1 Mar 2027: 0 parcels to return\n"
    expect output_of("returns") == heading + "SWIFT next calls: Tue 2 Mar 2027.\n"
    enter("van swift mon")
    expect output_of("returns") == heading + "SWIFT next calls: never.\n"
  })
}

test "the pile goes by the shop's own midnight, and never by a later day" with scenarios {
  with_shop(() => {
    enter("arrive swift p1 small Ann")
    go_to("2027-03-05", 4h + 59m)  // It's still the 4th in New York.
    command = each("returns", "hand-over swift")
    expect not output_of("TZ=EST5 {command}").contains("P1")
    expect refusal_of("TZ=EST5 {command} --on 2027-03-05") == "--on can't be later than today"
    go_to("2027-03-05", 5h)
    expect not output_of("TZ=EST5 {command} --on 2027-03-04").contains("P1")
    expect output_of("TZ=EST5 {command}").contains("P1")
  })
}

test "entries can be made on a closed day" with scenarios {
  with_shop(() => {
    enter("close 2027-03-01")
    enter("close 2027-03-05")
    enter_all(["arrive swift p1 small Ann", "arrive swift p2 small Ann"])

    enter("collect p1")
    go_to("2027-03-05")
    enter("hand-over swift")
    expect output_of("find p2").starts_with("returned Fri 5 Mar 2027")
  })
}

test "a van takes some of its pile, or all of it" with scenarios {
  with_shop(() => {
    enter("courier kite --days 1")
    enter_all([
      "arrive swift p1 small Ann",
      "arrive swift p2 small Ann",
      "arrive swift p3 small Ann",
    ])

    go_to("2027-03-05")
    expect refusal_of("hand-over kite p1") == "P1 belongs to SWIFT"
    expect refusal_of("{each("returns", "hand-over")} owl") == "there's no courier OWL"
    expect output_of("hand-over swift p2") == """
      SWIFT van, Fri 5 Mar 2027: 1 parcel handed over
      [x] shelf A  P2  Ann  small  last day Thu 4 Mar 2027

      """
    enter("collect p1")  // The customer got there before the second van.
    expect output_of("hand-over swift").contains("1 parcel handed over\n[x] shelf B  P3")
    expect output_of("status").ends_with("0 on shelves, 0 in overflow, 1 collected, 2 returned.\n")
  })
}

test "a van takes a parcel once, though its code is scanned twice" with scenarios {
  with_no_shop("2026-03-31", () => {
    enter_on("2026-03-02", [
      "shelf a --room 2 --largest small",
      "courier swift --days 7",
      "arrive swift p1 small 'Ann Lee'",
      "arrive swift p2 small 'Bo Hardy'",
    ])

    expect refusal_of("hand-over swift p1 p1 p9") == "there's no parcel P9 in the shop"
    expect output_of("--on 2026-03-10 hand-over swift P1 p1") == """
      SWIFT van, Tue 10 Mar 2026: 1 parcel handed over
      [x] shelf A  P1  Ann Lee  small  last day Mon 9 Mar 2026

      """
  })
}

test "a closure that's entered afterward takes a parcel off the pile" with scenarios {
  with_shop(() => {
    enter("arrive swift p1 small Ann")
    go_to("2027-03-05")
    expect output_of("returns").contains("P1")
    enter("close 2027-03-04")
    expect not output_of("returns").contains("P1")
  })
}

test "a parcel's details can be corrected, but its promise never shrinks" with scenarios {
  with_shop(() => {
    enter_all(["courier kite --days 9", "arrive swift p1 small Ann", "arrive swift p2 small Bo"])
    expect output_of("correct p1 --name Anna").contains("| SHELF A ")
    expect output_of("correct p1 --code p9 --size large --courier kite") == """
      +----------------------------+
      | SHELF B                    |
      +----------------------------+
      | Anna                       |
      | P9, KITE, large            |
      | Collect by Wed 10 Mar 2027 |
      +----------------------------+

      """
    expect output_of("correct p9 --courier swift").contains("Wed 10 Mar")
    expect refusal_of("correct p9 --until 2027-03-09")
      == "P9 is already promised until Wed 10 Mar 2027"
    enter("closed-weekly sun")
    expect output_of("correct p9 --until 2027-03-14").contains("Mon 15 Mar")
    expect refusal_of("correct p9 --until 2028-03-16").contains("--long")
    expect output_of("correct p9 --until 2028-03-16 --long").contains("Thu 16 Mar 2028")
    expect refusal_of("correct p9 --code p2") == "P2 is already in the shop"
    expect refusal_of("correct p9", 2).contains("say what to correct")
  })
}

test "a correction that adds more than 31 days needs --long, however it adds them" with scenarios {
  with_shop(() => {
    enter_all([
      "courier kite --days 34 --long",
      "courier owl --days 35 --long",
      "arrive swift p1 small Ann",
      "arrive swift p2 small Bo",
    ])
    expect output_of("correct p1 {each("--until 2027-04-04", "--courier kite")}")
      .contains("Sun 4 Apr")
    too_long = each("--until 2027-04-05", "--courier owl", "--courier kite --until 2027-04-05")
    expect refusal_of("correct p2 {too_long}").contains("--long")
    expect output_of("correct p2 {too_long} --long").contains("Mon 5 Apr")
  })
}

test "a correction never quotes a promise that wasn't made" with scenarios {
  with_shop(() => {
    enter("courier kite --days 9")
    enter("arrive swift p1 small Ann")
    expect refusal_of("correct p1 --courier kite --until 2027-03-03")
      == "P1 is already promised until Thu 4 Mar 2027"

    // KITE's own period is longer than what was asked for.
    expect output_of("correct p1 --courier kite --until 2027-03-06").contains("Wed 10 Mar")
  })
}

test "a corrected parcel stays where it is, though a new arrival would go elsewhere"
    with scenarios {
  with_shop(() => {
    enter("courier kite --days 9")
    enter("arrive swift p1 medium Ann")
    enter("correct p1 --size small")  // Shelf A is for small parcels, and is empty.
    place = each("b", "overflow")
    enter("move p1 {place}")
    correction = each(
      "--name Bo",
      "--code p2",
      "--courier kite",
      "--until 2027-03-09",
      "--size small",
      "--size large",
    )
    expect output_of("correct p1 {correction}")
      .contains(if place == "b" { "| SHELF B " } else { "| OVERFLOW " })
  })
}

test "a name that's corrected to a lookalike stays on its shelf, with a warning" with scenarios {
  with_shop(() => {
    enter("arrive swift p1 small 'Ann Smith'")
    enter("arrive swift p2 small 'Jo Hardy'")
    label = output_of("correct p2 --name 'Jo Smyth'")
    expect label.contains("| SHELF A ")
      and label.ends_with("Take care: shelf A also has Ann Smith.\n")
  })
}

test "a parcel that's put back gets a shelf, and the closures that it missed" with scenarios {
  with_shop(() => {
    enter("arrive swift p1 small Ann")
    expect refusal_of("put-back p1") == "P1 is already in the shop"
    expect refusal_of("put-back p2") == "no parcel P2 was ever received"
    go_to("2027-03-05")
    enter(each("collect p1", "hand-over swift"))
    enter("close 2027-03-04")
    enter("put-back p1")
    expect output_of("find p1") == "shelf A  Ann  P1  SWIFT  small  until Fri 5 Mar 2027\n"
  })
}

test "put-back takes the parcel that left last, though it was entered first" with scenarios {
  with_stocked_shop(() => {
    enter_all([
      "--on 2026-03-02 arrive swift s1 small 'Ann Lee'",
      "--on 2026-03-02 arrive swift s2 small 'Bo Hardy'",
      "collect s2",
    ])
    move_clock(24h)
    enter("correct s1 --code s2")
    enter("collect s2")
    expect output_of("put-back S2") == """
      +---------------------------+
      | SHELF A                   |
      +---------------------------+
      | Ann Lee                   |
      | S2, SWIFT, small          |
      | Collect by Mon 9 Mar 2026 |
      +---------------------------+

      """
  })
}

test "when the shop is closed tomorrow, the advice is for its next open day" with scenarios {
  with_shop(() => {
    enter("close 2027-03-02")
    expect output_of("tomorrow") == """
      The shop is closed tomorrow, so accept none.
      Wed 3 Mar 2027: accept 4 parcels.
      08:00 SWIFT: accept 4 (about 2 small, 1 medium, 1 large). Gone by then: 0 returned, 0 collected.
      There's no history yet, so no collections are expected.

      """
  })
}

test "a van that's timed after closing still calls" with scenarios {
  with_no_shop("2026-03-31", () => {
    enter_all([
      "shelf a --room 5 --largest small",
      "courier swift --days 7",
      "van swift --at 21:00",
    ])

    expect output_of("--on 2026-03-02 tomorrow") == """
      Tue 3 Mar 2026: accept 5 parcels.
      21:00 SWIFT: accept 5 (about 5 small, 0 medium, 0 large). Gone by then: 0 returned, 0 collected.
      There's no history yet, so no collections are expected.

      """
  })
}

test "until they're set, vans call at 08:00 with equal shares, in courier order" with scenarios {
  with_full_shop(() => {
    expect output_of("--on 2026-03-17 tomorrow") == """
      Wed 18 Mar 2026: accept 8 parcels.
      08:00 SWIFT: accept 3 (about 3 small, 0 medium, 0 large). Gone by then: 1 returned, 0 collected.
      08:00 KITE: accept 3 (about 1 small, 1 medium, 1 large). Gone by then: 3 returned, 0 collected.
      08:00 OWL: accept 2 (about 2 small, 0 medium, 0 large). Gone by then: 4 returned, 0 collected.
      Lately 14% of the parcels here leave each open day, going by 4 that left.

      """
  })
}

test "an early van gets only the room that there is by then" with scenarios {
  with_full_shop(() => {
    set_timetables()
    expect output_of("--on 2026-03-17 tomorrow") == """
      Wed 18 Mar 2026: accept 9 parcels.
      08:00 SWIFT: accept 5 (about 4 small, 1 medium, 0 large). Gone by then: 1 returned, 0 collected.
      16:00 KITE: accept 4 (about 3 small, 0 medium, 1 large). Gone by then: 3 returned, 2 collected.
      OWL next calls: Thu 19 Mar 2026.
      Lately 14% of the parcels here leave each open day, going by 4 that left.

      """
  })
}

test "after a closed day, the vans come in order of time" with scenarios {
  with_full_shop(() => {
    set_timetables()
    expect output_of("tomorrow") == """
      The shop is closed tomorrow, so accept none.
      Mon 23 Mar 2026: accept 8 parcels.
      08:00 SWIFT: accept 4 (about 4 small, 0 medium, 0 large). Gone by then: 1 returned, 0 collected.
      08:00 OWL: accept 1 (about 0 small, 1 medium, 0 large). Gone by then: 2 returned, 0 collected.
      16:00 KITE: accept 3 (about 2 small, 0 medium, 1 large). Gone by then: 4 returned, 0 collected.
      Lately 6% of the parcels here leave each open day, going by 4 that left.

      """
  })
}

test "a van isn't given the room that tidy will use to join a customer or avoid a lookalike"
    with scenarios {
  with_no_shop("2026-03-31", () => {
    (room_a, room_b, shelf, first, second) =
      each((2, 3, "b", "Ann Lee", "Ann Lee"), (3, 2, "a", "Ann Smith", "Jo Smyth"))
    enter_on("2026-03-02", [
      "shelf a --room {room_a} --largest small",
      "shelf b --room {room_b} --largest medium",
      "courier swift --days 3",
      "arrive swift p1 small 'Raj Patel'",
      "arrive swift p2 small 'Bo Hardy'",
      "arrive swift p4 medium 'Max Webb'",
      "collect p1 p2 p4",
      "arrive swift p3 small '{first}'",
      "move p3 {shelf}",
      "arrive swift p5 small '{second}'",
      "move p5 overflow",
    ])

    advice = """
      Tue 3 Mar 2026: accept 1 parcel.
      08:00 SWIFT: accept 1 (about 1 small, 0 medium, 0 large). Gone by then: 0 returned, 0 collected.
      After those, there's room for 2 more if they're small.
      There's no history yet, so no collections are expected.

      """
    expect output_of("--on 2026-03-02 tomorrow") == advice
    expect output_of("--on 2026-03-02 tidy") == "Move P5 ({second}) to shelf B.\n"
    expect output_of("--on 2026-03-02 tomorrow") == advice
  })
}

test "six parcels with a chance of 1 in 3 make two collections in a whole day" with scenarios {
  with_no_shop("2026-03-31", () => {
    enter_all([
      "shelf a --room 6 --largest small",
      "courier swift --days 7",
      "van swift --at 20:00",
      "--on 2026-03-02 arrive swift o1 small 'Ann Lee'",
      "--on 2026-03-02 arrive swift o2 small 'Ann Lee'",
      "--on 2026-03-03 collect o1",
      "--on 2026-03-04 collect o2",
    ])

    for number in 1..=6 {
      enter("--on 2026-03-05 arrive swift n{number} small 'Bo Hardy'")
    }

    expect output_of("--on 2026-03-05 tomorrow") == """
      Fri 6 Mar 2026: accept 2 parcels.
      20:00 SWIFT: accept 2 (about 2 small, 0 medium, 0 large). Gone by then: 0 returned, 2 collected.
      Lately 67% of the parcels here leave each open day, going by 2 that left.

      """
  })
}

// Three parcels came on Saturday 7 March 2026, and were collected that Sunday. It's now Thursday,
// and four more fill the shelf.
fn with_sunday_trade(scene: fn()) {
  with_no_shop("2026-03-12", () => {
    enter_all([
      "shelf a --room 4 --largest small",
      "courier swift --days 7",
      "van swift --at 20:00",
    ])

    for number in 1..=3 {
      enter("--on 2026-03-07 arrive swift o{number} small 'Ann Lee'")
    }

    enter("--on 2026-03-08 collect o1 o2 o3")
    for number in 1..=4 { enter("arrive swift n{number} small 'Bo Hardy'") }

    scene()
  })
}

const advice_from_sunday = """
  Fri 13 Mar 2026: accept 3 parcels.
  20:00 SWIFT: accept 3 (about 3 small, 0 medium, 0 large). Gone by then: 0 returned, 3 collected.
  Lately 100% of the parcels here leave each open day, going by 3 that left.

  """

test "closing Sundays from now on keeps what was learned on one" with scenarios {
  with_sunday_trade(() => {
    expect output_of("tomorrow") == advice_from_sunday
    expect output_of("closed-weekly sun") == "Closed every sun.\n"
    expect output_of("tomorrow") == advice_from_sunday
  })
}

test "a Sunday that was open stays so through later weekly changes, unless it's closed by date"
    with scenarios {
  with_sunday_trade(() => {
    enter("closed-weekly sun")
    for weekdays in ["", "sun", each("", "sun", "mon")] {
      enter("closed-weekly {weekdays}")
      expect output_of("tomorrow") == advice_from_sunday
    }

    enter("close 2026-03-08")
    enter("closed-weekly {each("", "sun")}")
    expect output_of("tomorrow")
      .ends_with("There's no history yet, so no collections are expected.\n")
    enter("reopen 2026-03-08")
    expect output_of("tomorrow") == advice_from_sunday
  })
}

test "a Sunday that stays open for tomorrow is still closed for a holding period" with scenarios {
  with_sunday_trade(() => {
    enter("courier kite --days 7 --counting open")
    enter("--on 2026-03-07 arrive kite k1 small Cy")
    expect output_of("closed-weekly sun").contains("K1  until Mon 16 Mar 2026")
    enter("closed-weekly")
    expect output_of("--on 2026-03-07 arrive kite k2 small Di").contains("Sun 15 Mar 2026")
  })
}

test "in a file from before days were kept open, a closed weekday's past dates stay closed"
    with scenarios {
  with_sunday_trade(() => {
    edit_by_hand(
      `"closed_weekdays":[],"closed_days":[],"kept_open":[],"overruled":[]`,
      `"closed_weekdays":["sun"],"closed_days":[]`,
    )
    for weekdays in ["sun", "", "sun"] {
      enter("closed-weekly {weekdays}")
      expect output_of("tomorrow").contains("There's no history yet")
    }
  })
}

// It's Tuesday 17 March 2026, when OWL's van doesn't call. OWL's and KITE's parcels are due back,
// SWIFT's aren't, and SWFIT was a slip.
fn with_four_couriers(scene: fn()) {
  with_no_shop("2026-03-17", () => {
    enter_all([
      "shelf a --room 3 --largest small",
      "shelf b --room 8",
      "courier owl --days 10 --counting open --count-arrival-day",
      "courier swift --days 7",
      "courier swfit --days 7",
      "courier kite --days 5 --counting working",
      "closed-weekly sun",
      "van owl mon wed --at 16:00 --share 5",
      "no-van owl 2026-03-18",
      "--on 2026-03-05 arrive owl o1 small 'Eve Brown'",
      "--on 2026-03-05 arrive owl o2 small 'Eve Brown'",
      "--on 2026-03-05 arrive owl o3 large 'Raj Patel'",
      "--on 2026-03-05 arrive owl o4 medium 'Zoe Quinn'",
      "move o4 overflow",
      "--on 2026-03-06 collect o1",
      "--on 2026-03-09 arrive kite k1 medium 'Max Webb'",
      "--on 2026-03-14 arrive swift s1 medium 'Ann Lee'",
      "--on 2026-03-16 arrive swift s2 medium 'Bo Hardy'",
    ])

    scene()
  })
}

test "a removed courier's van takes its parcels, and its past ones stay on record" with scenarios {
  with_four_couriers(() => {
    expect output_of("remove-courier swfit")
      == "SWFIT van, Tue 17 Mar 2026: 0 parcels handed over\nCourier SWFIT is removed.\n"
    expect output_of("remove-courier owl") == """
      OWL van, Tue 17 Mar 2026: 3 parcels handed over
      [x] overflow  O4  Zoe Quinn  medium  last day Mon 16 Mar 2026
      [x] shelf A   O2  Eve Brown  small   last day Mon 16 Mar 2026
      [x] shelf B   O3  Raj Patel  large   last day Mon 16 Mar 2026
      There's shelf room for something in overflow: run `parcels tidy`.
      Courier OWL is removed.

      """
    expect output_of("tomorrow") == """
      Wed 18 Mar 2026: accept 2 parcels.
      08:00 SWIFT: accept 1 (about 0 small, 1 medium, 0 large). Gone by then: 0 returned, 0 collected.
      08:00 KITE: accept 1 (about 1 small, 0 medium, 0 large). Gone by then: 1 returned, 0 collected.
      After those, there's room for 4 more if they're small.
      Lately 3% of the parcels here leave each open day, going by 1 that left.

      """
    expect output_of("find brown") == """
      collected Fri 6 Mar 2026  Eve Brown  O1  OWL  small
      returned Tue 17 Mar 2026  Eve Brown  O2  OWL  small

      """
    expect output_of("status")
      .ends_with("Received 7: 2 on shelves, 1 in overflow, 1 collected, 3 returned.\n")
  })
}

test "a removed courier is no longer listed, and is unknown to every command" with scenarios {
  with_four_couriers(() => {
    enter("remove-courier owl")
    for report in ["status", "returns", "tomorrow"] { expect not output_of(report).contains("OWL") }

    for command in [
      "remove-courier owl",
      "put-back O1",
      "put-back O2",
      "arrive owl o5 small Ann",
      "correct s1 --courier owl",
      "returns owl",
      "hand-over owl",
      "van owl mon",
      "no-van owl 2026-03-18 --undo",
    ] {
      expect refusal_of(command) == "there's no courier OWL"
    }
  })
}

test "a courier that's added again is a new one, last in order" with scenarios {
  with_four_couriers(() => {
    enter_all(["remove-courier swfit", "remove-courier owl"])

    expect output_of("courier owl --days 5")
      == "OWL parcels are held for 5 calendar days after arrival.\n"
    expect output_of("tomorrow") == """
      Wed 18 Mar 2026: accept 2 parcels.
      08:00 SWIFT: accept 1 (about 0 small, 1 medium, 0 large). Gone by then: 0 returned, 0 collected.
      08:00 KITE: accept 1 (about 1 small, 0 medium, 0 large). Gone by then: 1 returned, 0 collected.
      08:00 OWL: accept 0 (about 0 small, 0 medium, 0 large). Gone by then: 1 returned, 0 collected.
      After those, there's room for 4 more if they're small.
      Lately 3% of the parcels here leave each open day, going by 1 that left.

      """
    expect output_of("status")
      .contains("OWL calls mon, tue, wed, thu, fri, sat, sun at 08:00, share 1.\n\n")
    expect output_of("put-back o1").contains("Collect by Mon 16 Mar 2026")
  })
}

test "a courier isn't removed until the last day of each of its parcels has ended" with scenarios {
  with_four_couriers(() => {
    // S1 is due back from the 22nd, and a refusal doesn't hand that over either.
    for _ in 17..=23 {
      expect refusal_of("remove-courier swift")
        == "SWIFT can't be removed yet: S2 can be collected until the end of Mon 23 Mar 2026"
      move_clock(24h)
    }

    expect refusal_of("--on {each("2026-03-23", "2026-03-01")} remove-courier swift").contains("S2")
    expect output_of("remove-courier swift").contains("2 parcels handed over")
  })
}

test "a mistyped courier can be removed once its parcel is corrected or collected" with scenarios {
  with_four_couriers(() => {
    enter("arrive swfit s3 small 'Cal Webb'")
    expect refusal_of("remove-courier swfit").contains("S3")
    enter(each("correct s3 --courier swift", "collect s3"))
    expect output_of("remove-courier swfit").contains("0 parcels handed over")
  })
}

test "the only courier can be removed, even on a closed day" with scenarios {
  with_shop(() => {
    enter("close 2027-03-01")
    enter("remove-courier swift")
    expect output_of("returns") == "There are no couriers yet.\n"
    expect output_of("tomorrow").starts_with("Tue 2 Mar 2027: accept 0 parcels.\n")
  })
}
