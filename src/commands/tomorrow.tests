// The plan for tomorrow.
import server/scenarios
import ../main { edit_by_hand, enter, enter_all, enter_on, output_of, with_no_shop }
import ./shops { set_timetables, with_full_shop, with_shop }

test "until they're set, vans call at 08:00 with equal shares, in courier order" with scenarios {
  with_full_shop(() => {
    expect output_of("--on 2026-03-17 tomorrow") == """
      Wed 18 Mar 2026: accept 8 parcels.
      08:00 SWIFT: accept 3 (about 3 small, 0 medium, 0 large). Gone by then: 1 returned, 0 collected.
      08:00 KITE: accept 3 (about 1 small, 1 medium, 1 large). Gone by then: 3 returned, 0 collected.
      08:00 OWL: accept 2 (about 2 small, 0 medium, 0 large). Gone by then: 4 returned, 0 collected.
      Lately 14% of the parcels here leave each open day, going by 4 that left.

      """
  })
}

test "an early van gets only the room that there is by then" with scenarios {
  with_full_shop(() => {
    set_timetables()
    expect output_of("--on 2026-03-17 tomorrow") == """
      Wed 18 Mar 2026: accept 9 parcels.
      08:00 SWIFT: accept 5 (about 4 small, 1 medium, 0 large). Gone by then: 1 returned, 0 collected.
      16:00 KITE: accept 4 (about 3 small, 0 medium, 1 large). Gone by then: 3 returned, 2 collected.
      OWL next calls: Thu 19 Mar 2026.
      Lately 14% of the parcels here leave each open day, going by 4 that left.

      """
  })
}

test "a van that's timed after closing still calls" with scenarios {
  with_no_shop("2026-03-31", () => {
    enter_all([
      "shelf a --room 5 --largest small",
      "courier swift --days 7",
      "van swift --at 21:00",
    ])

    expect output_of("--on 2026-03-02 tomorrow") == """
      Tue 3 Mar 2026: accept 5 parcels.
      21:00 SWIFT: accept 5 (about 5 small, 0 medium, 0 large). Gone by then: 0 returned, 0 collected.
      There's no history yet, so no collections are expected.

      """
  })
}

test "when the shop is closed tomorrow, the advice is for its next open day" with scenarios {
  with_shop(() => {
    enter("close 2027-03-02")
    expect output_of("tomorrow") == """
      The shop is closed tomorrow, so accept none.
      Wed 3 Mar 2027: accept 4 parcels.
      08:00 SWIFT: accept 4 (about 2 small, 1 medium, 1 large). Gone by then: 0 returned, 0 collected.
      There's no history yet, so no collections are expected.

      """
  })
}

test "after a closed day, the vans come in order of time" with scenarios {
  with_full_shop(() => {
    set_timetables()
    expect output_of("tomorrow") == """
      The shop is closed tomorrow, so accept none.
      Mon 23 Mar 2026: accept 8 parcels.
      08:00 SWIFT: accept 4 (about 4 small, 0 medium, 0 large). Gone by then: 1 returned, 0 collected.
      08:00 OWL: accept 1 (about 0 small, 1 medium, 0 large). Gone by then: 2 returned, 0 collected.
      16:00 KITE: accept 3 (about 2 small, 0 medium, 1 large). Gone by then: 4 returned, 0 collected.
      Lately 6% of the parcels here leave each open day, going by 4 that left.

      """
  })
}

test "a van isn't given the room that tidy will use to join a customer or avoid a lookalike"
    with scenarios {
  with_no_shop("2026-03-31", () => {
    (room_a, room_b, shelf, first, second) =
      each((2, 3, "b", "Ann Lee", "Ann Lee"), (3, 2, "a", "Ann Smith", "Jo Smyth"))
    enter_on("2026-03-02", [
      "shelf a --room {room_a} --largest small",
      "shelf b --room {room_b} --largest medium",
      "courier swift --days 3",
      "arrive swift p1 small 'Raj Patel'",
      "arrive swift p2 small 'Bo Hardy'",
      "arrive swift p4 medium 'Max Webb'",
      "collect p1 p2 p4",
      "arrive swift p3 small '{first}'",
      "move p3 {shelf}",
      "arrive swift p5 small '{second}'",
      "move p5 overflow",
    ])

    advice = """
      Tue 3 Mar 2026: accept 1 parcel.
      08:00 SWIFT: accept 1 (about 1 small, 0 medium, 0 large). Gone by then: 0 returned, 0 collected.
      After those, there's room for 2 more if they're small.
      There's no history yet, so no collections are expected.

      """
    expect output_of("--on 2026-03-02 tomorrow") == advice
    expect output_of("--on 2026-03-02 tidy") == "Move P5 ({second}) to shelf B.\n"
    expect output_of("--on 2026-03-02 tomorrow") == advice
  })
}

test "six parcels with a chance of 1 in 3 make two collections in a whole day" with scenarios {
  with_no_shop("2026-03-31", () => {
    enter_all([
      "shelf a --room 6 --largest small",
      "courier swift --days 7",
      "van swift --at 20:00",
      "--on 2026-03-02 arrive swift o1 small 'Ann Lee'",
      "--on 2026-03-02 arrive swift o2 small 'Ann Lee'",
      "--on 2026-03-03 collect o1",
      "--on 2026-03-04 collect o2",
    ])

    for number in 1..=6 {
      enter("--on 2026-03-05 arrive swift n{number} small 'Bo Hardy'")
    }

    expect output_of("--on 2026-03-05 tomorrow") == """
      Fri 6 Mar 2026: accept 2 parcels.
      20:00 SWIFT: accept 2 (about 2 small, 0 medium, 0 large). Gone by then: 0 returned, 2 collected.
      Lately 67% of the parcels here leave each open day, going by 2 that left.

      """
  })
}

// Three parcels came on Saturday 7 March 2026, and were collected that Sunday. It's now Thursday,
// and four more fill the shelf.
fn with_sunday_trade(scene: fn()) {
  with_no_shop("2026-03-12", () => {
    enter_all([
      "shelf a --room 4 --largest small",
      "courier swift --days 7",
      "van swift --at 20:00",
    ])

    for number in 1..=3 {
      enter("--on 2026-03-07 arrive swift o{number} small 'Ann Lee'")
    }

    enter("--on 2026-03-08 collect o1 o2 o3")
    for number in 1..=4 { enter("arrive swift n{number} small 'Bo Hardy'") }

    scene()
  })
}

const advice_from_sunday = """
  Fri 13 Mar 2026: accept 3 parcels.
  20:00 SWIFT: accept 3 (about 3 small, 0 medium, 0 large). Gone by then: 0 returned, 3 collected.
  Lately 100% of the parcels here leave each open day, going by 3 that left.

  """

test "closing Sundays from now on keeps what was learned on one" with scenarios {
  with_sunday_trade(() => {
    expect output_of("tomorrow") == advice_from_sunday
    expect output_of("closed-weekly sun") == "Closed every sun.\n"
    expect output_of("tomorrow") == advice_from_sunday
  })
}

test "a Sunday that was open stays so through later weekly changes, unless it's closed by date"
    with scenarios {
  with_sunday_trade(() => {
    enter("closed-weekly sun")
    for weekdays in ["", "sun", each("", "sun", "mon")] {
      enter("closed-weekly {weekdays}")
      expect output_of("tomorrow") == advice_from_sunday
    }

    enter("close 2026-03-08")
    enter("closed-weekly {each("", "sun")}")
    expect output_of("tomorrow")
      .ends_with("There's no history yet, so no collections are expected.\n")
    enter("reopen 2026-03-08")
    expect output_of("tomorrow") == advice_from_sunday
  })
}

test "a Sunday that stays open for tomorrow is still closed for a holding period" with scenarios {
  with_sunday_trade(() => {
    enter("courier kite --days 7 --counting open")
    enter("--on 2026-03-07 arrive kite k1 small Cy")
    expect output_of("closed-weekly sun").contains("K1  until Mon 16 Mar 2026")
    enter("closed-weekly")
    expect output_of("--on 2026-03-07 arrive kite k2 small Di").contains("Sun 15 Mar 2026")
  })
}

test "in a file from before days were kept open, a closed weekday's past dates stay closed"
    with scenarios {
  with_sunday_trade(() => {
    edit_by_hand(
      `"closed_weekdays":[],"closed_days":[],"kept_open":[],"overruled":[]`,
      `"closed_weekdays":["sun"],"closed_days":[]`,
    )
    for weekdays in ["sun", "", "sun"] {
      enter("closed-weekly {weekdays}")
      expect output_of("tomorrow").contains("There's no history yet")
    }
  })
}
