// Taking a courier off the list.
import server/scenarios { move_clock }
import ../main { enter, enter_all, output_of, refusal_of, with_no_shop }
import ./shops { with_shop }

// It's Tuesday 17 March 2026, when OWL's van doesn't call. OWL's and KITE's parcels are due back,
// SWIFT's aren't, and SWFIT was a slip.
fn with_four_couriers(scene: fn()) {
  with_no_shop("2026-03-17", () => {
    enter_all([
      "shelf a --room 3 --largest small",
      "shelf b --room 8",
      "courier owl --days 10 --counting open --count-arrival-day",
      "courier swift --days 7",
      "courier swfit --days 7",
      "courier kite --days 5 --counting working",
      "closed-weekly sun",
      "van owl mon wed --at 16:00 --share 5",
      "no-van owl 2026-03-18",
      "--on 2026-03-05 arrive owl o1 small 'Eve Brown'",
      "--on 2026-03-05 arrive owl o2 small 'Eve Brown'",
      "--on 2026-03-05 arrive owl o3 large 'Raj Patel'",
      "--on 2026-03-05 arrive owl o4 medium 'Zoe Quinn'",
      "move o4 overflow",
      "--on 2026-03-06 collect o1",
      "--on 2026-03-09 arrive kite k1 medium 'Max Webb'",
      "--on 2026-03-14 arrive swift s1 medium 'Ann Lee'",
      "--on 2026-03-16 arrive swift s2 medium 'Bo Hardy'",
    ])

    scene()
  })
}

test "a removed courier's van takes its parcels, and its past ones stay on record" with scenarios {
  with_four_couriers(() => {
    expect output_of("remove-courier swfit")
      == "SWFIT van, Tue 17 Mar 2026: 0 parcels handed over\nCourier SWFIT is removed.\n"
    expect output_of("remove-courier owl") == """
      OWL van, Tue 17 Mar 2026: 3 parcels handed over
      [x] overflow  O4  Zoe Quinn  medium  last day Mon 16 Mar 2026
      [x] shelf A   O2  Eve Brown  small   last day Mon 16 Mar 2026
      [x] shelf B   O3  Raj Patel  large   last day Mon 16 Mar 2026
      There's shelf room for something in overflow: run `parcels tidy`.
      Courier OWL is removed.

      """
    expect output_of("tomorrow") == """
      Wed 18 Mar 2026: accept 2 parcels.
      08:00 SWIFT: accept 1 (about 0 small, 1 medium, 0 large). Gone by then: 0 returned, 0 collected.
      08:00 KITE: accept 1 (about 1 small, 0 medium, 0 large). Gone by then: 1 returned, 0 collected.
      After those, there's room for 4 more if they're small.
      Lately 3% of the parcels here leave each open day, going by 1 that left.

      """
    expect output_of("find brown") == """
      collected Fri 6 Mar 2026  Eve Brown  O1  OWL  small
      returned Tue 17 Mar 2026  Eve Brown  O2  OWL  small

      """
    expect output_of("status")
      .ends_with("Received 7: 2 on shelves, 1 in overflow, 1 collected, 3 returned.\n")
  })
}

test "a removed courier is no longer listed, and is unknown to every command" with scenarios {
  with_four_couriers(() => {
    enter("remove-courier owl")
    for report in ["status", "returns", "tomorrow"] { expect not output_of(report).contains("OWL") }

    for command in [
      "remove-courier owl",
      "put-back O1",
      "put-back O2",
      "arrive owl o5 small Ann",
      "correct s1 --courier owl",
      "returns owl",
      "hand-over owl",
      "van owl mon",
      "no-van owl 2026-03-18 --undo",
    ] {
      expect refusal_of(command) == "there's no courier OWL"
    }
  })
}

test "a courier that's added again is a new one, last in order" with scenarios {
  with_four_couriers(() => {
    enter_all(["remove-courier swfit", "remove-courier owl"])

    expect output_of("courier owl --days 5")
      == "OWL parcels are held for 5 calendar days after arrival.\n"
    expect output_of("tomorrow") == """
      Wed 18 Mar 2026: accept 2 parcels.
      08:00 SWIFT: accept 1 (about 0 small, 1 medium, 0 large). Gone by then: 0 returned, 0 collected.
      08:00 KITE: accept 1 (about 1 small, 0 medium, 0 large). Gone by then: 1 returned, 0 collected.
      08:00 OWL: accept 0 (about 0 small, 0 medium, 0 large). Gone by then: 1 returned, 0 collected.
      After those, there's room for 4 more if they're small.
      Lately 3% of the parcels here leave each open day, going by 1 that left.

      """
    expect output_of("status")
      .contains("OWL calls mon, tue, wed, thu, fri, sat, sun at 08:00, share 1.\n\n")
    expect output_of("put-back o1").contains("Collect by Mon 16 Mar 2026")
  })
}

test "a courier isn't removed until the last day of each of its parcels has ended" with scenarios {
  with_four_couriers(() => {
    // S1 is due back from the 22nd, and a refusal doesn't hand that over either.
    for _ in 17..=23 {
      expect refusal_of("remove-courier swift")
        == "SWIFT can't be removed yet: S2 can be collected until the end of Mon 23 Mar 2026"
      move_clock(24h)
    }

    expect refusal_of("--on {each("2026-03-23", "2026-03-01")} remove-courier swift").contains("S2")
    expect output_of("remove-courier swift").contains("2 parcels handed over")
  })
}

test "a mistyped courier can be removed once its parcel is corrected or collected" with scenarios {
  with_four_couriers(() => {
    enter("arrive swfit s3 small 'Cal Webb'")
    expect refusal_of("remove-courier swfit").contains("S3")
    enter(each("correct s3 --courier swift", "collect s3"))
    expect output_of("remove-courier swfit").contains("0 parcels handed over")
  })
}

test "the only courier can be removed, even on a closed day" with scenarios {
  with_shop(() => {
    enter("close 2027-03-01")
    enter("remove-courier swift")
    expect output_of("returns") == "There are no couriers yet.\n"
    expect output_of("tomorrow").starts_with("Tue 2 Mar 2027: accept 0 parcels.\n")
  })
}
