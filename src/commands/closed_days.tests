// Closed days, and what they do to holding periods.
import server/scenarios
import ../main { enter, enter_all, go_to, output_of, refusal_of }
import ./shops { with_shop }

test "closed days extend the parcels that they affect" with scenarios {
  with_shop(() => {
    enter_all([
      "courier kite --days 3 --counting open",
      "arrive swift p1 small Ann",
      "arrive kite p2 large Bo",
    ])
    expect output_of("close 2027-03-02 2027-03-03") == """
      Closed from Tue 2 Mar 2027 to Wed 3 Mar 2027.
      Now held for longer:
        shelf B  Bo  P2  until Sat 6 Mar 2027

      """
    expect output_of("closed-weekly sun sat") == """
      Closed every sat, sun.
      Now held for longer:
        shelf B  Bo  P2  until Mon 8 Mar 2027

      """
    expect output_of("reopen 2027-03-02")
      == "Usual opening on Tue 2 Mar 2027. The last days that were promised still stand.\n"
    expect output_of("status").contains("\nClosed every sat, sun.\nClosed on Wed 3 Mar 2027.\n\n")
    expect output_of("closed-weekly") == "Open all week.\n"
  })
}

test "a closure lists each parcel whose label is out of date, wherever it is" with scenarios {
  with_shop(() => {
    enter_all([
      "arrive swift p1 small Ann",
      "arrive swift p2 large Bo",
      "arrive swift p3 large Cy",
      "arrive swift p4 small Di",
    ])

    enter("collect p4")
    expect output_of("close 2027-03-04") == """
      Closed on Thu 4 Mar 2027.
      Now held for longer:
        shelf A   Ann  P1  until Fri 5 Mar 2027
        shelf B   Bo   P2  until Fri 5 Mar 2027
        overflow  Cy   P3  until Fri 5 Mar 2027

      """
  })
}

test "a closure that's entered afterward takes a parcel off the pile" with scenarios {
  with_shop(() => {
    enter("arrive swift p1 small Ann")
    go_to("2027-03-05")
    expect output_of("returns").contains("P1")
    enter("close 2027-03-04")
    expect not output_of("returns").contains("P1")
  })
}

test "a day that was closed still is after the weekly closed day has moved" with scenarios {
  with_shop(() => {
    enter("courier kite --days 5 --counting open")
    enter("closed-weekly sun")
    go_to("2027-03-05")
    expect output_of("arrive kite p1 small Ann").contains("Thu 11 Mar")
    go_to(each("2027-03-07", "2027-03-08"), 20h)
    expect output_of("closed-weekly wed")
      .starts_with("Closed every wed.\nDays that were closed, up to today, stay closed.\n")

    // The shop was shut on Sunday and on Wednesday, so Friday is Ann's fifth open day.
    go_to("2027-03-12")
    expect output_of("returns kite") == "KITE van, Fri 12 Mar 2027: 0 parcels to return\n"
    expect output_of("find p1").ends_with("until Fri 12 Mar 2027\n")
  })
}

test "a past weekly closed day counts for a parcel that's put back, until it's reopened"
    with scenarios {
  with_shop(() => {
    enter("courier kite --days 5 --counting open")
    enter("closed-weekly sun")
    go_to("2027-03-05")
    enter_all(["arrive kite p1 small Ann", "collect p1"])

    go_to("2027-03-08")
    enter("closed-weekly wed")
    was_open = each(false, true)
    if was_open { enter("reopen 2027-03-07") }
    expect output_of("put-back p1").contains(if was_open { "Thu 11 Mar" } else { "Fri 12 Mar" })
  })
}

test "entries can be made on a closed day" with scenarios {
  with_shop(() => {
    enter("close 2027-03-01")
    enter("close 2027-03-05")
    enter_all(["arrive swift p1 small Ann", "arrive swift p2 small Ann"])

    enter("collect p1")
    go_to("2027-03-05")
    enter("hand-over swift")
    expect output_of("find p2").starts_with("returned Fri 5 Mar 2027")
  })
}

test "a wrong closure is refused" with scenarios {
  with_shop(() => {
    expect refusal_of("close 2027-03-05 2027-03-04") == "the last day is before the first"
    expect refusal_of("reopen 2027-03-05").starts_with("no closure was entered")
    expect refusal_of("closed-weekly mon tue wed thu fri sat sun").contains("has to open")
  })
}
