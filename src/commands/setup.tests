// Setting up the shelves, the couriers, the opening hours and the vans.
import server/scenarios
import ../main { enter, enter_all, output_of, refusal_of }
import ./shops { with_shop, with_stocked_shop }

test "shelves and couriers are remembered" with scenarios {
  with_shop(() => {
    expect output_of("shelf c --room 1") == "Shelf C has 1 space, for parcels up to large.\n"
    expect output_of("remove-shelf C") == "Shelf C is removed.\n"
    expect output_of("courier kite --days 5 --counting working --count-arrival-day")
      == "KITE parcels are held for 5 working days, counting the day of arrival.\n"
    expect output_of("status") == """
      Shelf  Up to  Parcels  Spaces used
      A      small        0       0 of 2
      B      large        0       0 of 6

      Courier  Holds for
      SWIFT    3 calendar days after arrival
      KITE     5 working days, counting the day of arrival

      SWIFT calls mon, tue, wed, thu, fri, sat, sun at 08:00, share 1.
      KITE calls mon, tue, wed, thu, fri, sat, sun at 08:00, share 1.

      Open from 08:00 to 20:00.
      Open all week.

      Received 0: 0 on shelves, 0 in overflow, 0 collected, 0 returned.

      """
  })
}

test "changing a courier's days keeps the way that they're counted" with scenarios {
  with_stocked_shop(() => {
    expect output_of("courier kite --days 6")
      == "KITE parcels are held for 6 working days, counting the day of arrival.\n"
  })
}

test "changing a shelf's room doesn't let larger parcels onto it" with scenarios {
  with_stocked_shop(() => {
    expect output_of("shelf a --room 12") == "Shelf A has 12 spaces, for parcels up to small.\n"
    expect refusal_of("move s8 a") == "S8 doesn't fit on shelf A"
  })
}

test "a setting that's named is changed, even to its default" with scenarios {
  with_stocked_shop(() => {
    expect output_of("shelf a --room 10 --largest large").ends_with("up to large.\n")
    expect output_of("courier kite --days 5 --no-count-arrival-day")
      == "KITE parcels are held for 5 working days after arrival.\n"
    expect output_of("courier kite --days 5 --counting calendar")
      == "KITE parcels are held for 5 calendar days after arrival.\n"
    expect output_of("courier owl --days 9 --count-arrival-day")
      == "OWL parcels are held for 9 open days, counting the day of arrival.\n"
    expect refusal_of("courier owl --days 9 --count-arrival-day --no-count-arrival-day", 2)
      .contains("but not both")
  })
}

test "a courier's changed terms are saved, and the next arrival gets them" with scenarios {
  with_stocked_shop(() => {
    enter("--on 2026-03-02 courier kite --days 6")
    expect output_of("arrive kite K1 large 'Mia Green'") == """
      +----------------------------+
      | SHELF D                    |
      +----------------------------+
      | Mia Green                  |
      | K1, KITE, large            |
      | Collect by Tue 10 Mar 2026 |
      +----------------------------+
      Mia Green also has S8 here (shelf D).

      """
  })
}

test "a wrong setup is refused" with scenarios {
  with_shop(() => {
    expect refusal_of("remove-shelf z") == "there's no shelf Z"
    expect refusal_of("shelf overflow --room 9") == "a shelf can't be called overflow"
    expect refusal_of("shelf c --room 0", 2).contains("--room")
    expect refusal_of("shelf c --room 10001", 2).contains("--room")
    enter("shelf c --room 10000")
    expect refusal_of("courier kite --days 0", 2).contains("has to be at least 1")
    expect refusal_of("shelf ' ' --room 1", 2).contains("isn't blank")
  })
}

test "the opening hours are remembered, and closing has to be after opening" with scenarios {
  with_shop(() => {
    expect output_of("hours 10:00 18:00") == "Open from 10:00 to 18:00.\n"
    expect output_of("status").contains("\nOpen from 10:00 to 18:00.\n")
    expect refusal_of("hours 10:00 {each("10:00", "09:59")}") == "closing has to be after opening"
    expect refusal_of("hours {each("9:00 18:00", "10:00 24:00")}", 2).contains("HH:MM")
    expect output_of("hours 00:00 23:59") == "Open from 00:00 to 23:59.\n"
  })
}

test "a van keeps whatever is left out, even when its courier's terms change" with scenarios {
  with_stocked_shop(() => {
    expect output_of("van kite fri mon wed --at 16:00 --share 2")
      == "KITE calls mon, wed, fri at 16:00, share 2.\n"
    enter("courier kite --days 6")
    expect output_of("van kite") == "KITE calls mon, wed, fri at 16:00, share 2.\n"
    expect output_of("van kite sun tue tue") == "KITE calls tue, sun at 16:00, share 2.\n"
    expect output_of("van kite --share 100") == "KITE calls tue, sun at 16:00, share 100.\n"
    expect output_of("van kite --at 00:00") == "KITE calls tue, sun at 00:00, share 100.\n"
    expect output_of("van swift --share 3")
      == "SWIFT calls mon, tue, wed, thu, fri, sat, sun at 08:00, share 3.\n"
    expect output_of("status").contains("""
      SWIFT calls mon, tue, wed, thu, fri, sat, sun at 08:00, share 3.
      KITE calls tue, sun at 00:00, share 100.
      OWL calls mon, tue, wed, thu, fri, sat, sun at 08:00, share 1.
      """)
  })
}

test "a call is canceled or restored, and repeating either is harmless" with scenarios {
  with_stocked_shop(() => {
    usual = output_of("status")
    for _ in 0..2 {
      expect output_of("no-van owl 2026-03-18") == "No OWL van on Wed 18 Mar 2026.\n"
      expect output_of("status").count("No OWL van on Wed 18 Mar 2026.\n") == 1
    }

    for _ in 0..2 {
      expect output_of("no-van owl 2026-03-18 --undo") == "Usual OWL van on Wed 18 Mar 2026.\n"
      expect output_of("status") == usual
    }
  })
}

test "status lists the canceled calls from today on, which other changes leave alone"
    with scenarios {
  with_stocked_shop(() => {
    enter_all(["no-van kite 2026-03-18", "no-van kite 2026-03-02", "no-van kite 2026-03-03"])

    enter_all(["van kite mon", "courier kite --days 6", "no-van owl 2026-03-18 --undo"])

    expect output_of("status").contains("""
      KITE calls mon at 08:00, share 1.
      No KITE van on Tue 3 Mar 2026.
      No KITE van on Wed 18 Mar 2026.
      OWL calls
      """)
  })
}

test "a wrong timetable is refused" with scenarios {
  with_shop(() => {
    for entry in ["van owl mon", "no-van owl 2027-03-02", "no-van owl 2027-03-02 --undo"] {
      expect refusal_of(entry) == "there's no courier OWL"
    }

    expect refusal_of("no-van swift 2027-02-29", 2).contains("date")
    expect refusal_of("van swift --at 24:00", 2).contains("HH:MM")
    expect refusal_of("van swift --share {each(0, 101)}", 2).contains("--share")
    expect refusal_of("van swift mon someday", 2).contains("has to be one of")
  })
}
