// Return piles, and handing them over.
import server/scenarios
import ../main { enter, enter_all, enter_on, go_to, output_of, refusal_of, with_no_shop }
import ./shops { set_timetables, with_full_shop, with_shop }

test "a parcel joins its van's pile only when its last day has ended" with scenarios {
  with_shop(() => {
    enter_all([
      "courier kite --days 9",
      "arrive swift p1 large Ann",
      "arrive swift p2 small Bo",
      "arrive kite p3 small Cy",
    ])
    go_to("2027-03-04", 23h + 59m)
    expect output_of("returns swift") == "SWIFT van, Thu 4 Mar 2027: 0 parcels to return\n"
    expect refusal_of("hand-over swift p1") == "P1 can be collected until the end of Thu 4 Mar 2027"
    go_to("2027-03-05", 0s)
    expect output_of("returns") == """
      SWIFT van, Fri 5 Mar 2027: 2 parcels to return
      [ ] shelf A  P2  Bo   small  last day Thu 4 Mar 2027
      [ ] shelf B  P1  Ann  large  last day Thu 4 Mar 2027

      KITE van, Fri 5 Mar 2027: 0 parcels to return

      """
  })
}

test "the pile goes by the shop's own midnight, and never by a later day" with scenarios {
  with_shop(() => {
    enter("arrive swift p1 small Ann")
    go_to("2027-03-05", 4h + 59m)  // It's still the 4th in New York.
    command = each("returns", "hand-over swift")
    expect not output_of("TZ=EST5 {command}").contains("P1")
    expect refusal_of("TZ=EST5 {command} --on 2027-03-05") == "--on can't be later than today"
    go_to("2027-03-05", 5h)
    expect not output_of("TZ=EST5 {command} --on 2027-03-04").contains("P1")
    expect output_of("TZ=EST5 {command}").contains("P1")
  })
}

test "a van that doesn't call today still has a pile, and its next call" with scenarios {
  with_full_shop(() => {
    set_timetables()
    expect output_of("--on 2026-03-17 returns") == """
      SWIFT van, Tue 17 Mar 2026: 0 parcels to return

      KITE van, Tue 17 Mar 2026: 1 parcel to return
      [ ] shelf B  K1  Raj Patel  large  last day Mon 16 Mar 2026
      KITE next calls: Wed 18 Mar 2026.

      OWL van, Tue 17 Mar 2026: 1 parcel to return
      [ ] shelf A  O1  Eve Brown  small  last day Mon 16 Mar 2026

      """
    expect output_of("--on 2026-03-18 returns owl").ends_with("OWL next calls: Thu 19 Mar 2026.\n")
    expect output_of("--on 2026-03-17 hand-over kite").contains("1 parcel handed over")
    expect output_of("--on 2026-03-17 arrive kite k3 small Ann").contains("Tue 24 Mar 2026")
  })
}

test "no van calls on a closed day, so one may never call" with scenarios {
  with_shop(() => {
    enter("closed-weekly mon")
    heading = "SWIFT van, Mon 1 Mar 2027: 0 parcels to return\n"
    expect output_of("returns") == heading + "SWIFT next calls: Tue 2 Mar 2027.\n"
    enter("van swift mon")
    expect output_of("returns") == heading + "SWIFT next calls: never.\n"
  })
}

test "a van takes some of its pile, or all of it" with scenarios {
  with_shop(() => {
    enter("courier kite --days 1")
    enter_all([
      "arrive swift p1 small Ann",
      "arrive swift p2 small Ann",
      "arrive swift p3 small Ann",
    ])

    go_to("2027-03-05")
    expect refusal_of("hand-over kite p1") == "P1 belongs to SWIFT"
    expect refusal_of("{each("returns", "hand-over")} owl") == "there's no courier OWL"
    expect output_of("hand-over swift p2") == """
      SWIFT van, Fri 5 Mar 2027: 1 parcel handed over
      [x] shelf A  P2  Ann  small  last day Thu 4 Mar 2027

      """
    enter("collect p1")  // The customer got there before the second van.
    expect output_of("hand-over swift").contains("1 parcel handed over\n[x] shelf B  P3")
    expect output_of("status").ends_with("0 on shelves, 0 in overflow, 1 collected, 2 returned.\n")
  })
}

test "a van takes a parcel once, though its code is scanned twice" with scenarios {
  with_no_shop("2026-03-31", () => {
    enter_on("2026-03-02", [
      "shelf a --room 2 --largest small",
      "courier swift --days 7",
      "arrive swift p1 small 'Ann Lee'",
      "arrive swift p2 small 'Bo Hardy'",
    ])

    expect refusal_of("hand-over swift p1 p1 p9") == "there's no parcel P9 in the shop"
    expect output_of("--on 2026-03-10 hand-over swift P1 p1") == """
      SWIFT van, Tue 10 Mar 2026: 1 parcel handed over
      [x] shelf A  P1  Ann Lee  small  last day Mon 9 Mar 2026

      """
  })
}
