// Arrivals, collections, and moving parcels about the shop.
import server/scenarios
import ../main { enter, enter_all, go_to, output_of, refusal_of }
import ./shops { with_door_numbers, with_shop }

test "an arrival prints its label, and a collection says what's left" with scenarios {
  with_shop(() => {
    expect output_of("arrive swift p1 small 'Ann Lee'") == """
      +---------------------------+
      | SHELF A                   |
      +---------------------------+
      | Ann Lee                   |
      | P1, SWIFT, small          |
      | Collect by Thu 4 Mar 2027 |
      +---------------------------+

      """
    expect output_of("arrive swift p2 large 'LEE, ANN'")
      .ends_with("+\nAnn Lee also has P1 here (shelf A).\n")
    expect output_of("arrive swift p3 medium 'Tom Lea'")
      .ends_with("+\nTake care: shelf B also has LEE, ANN.\n")
    expect output_of("arrive swift p4 large 'Bo Hardy'").contains("| OVERFLOW ")
    expect output_of("collect p1 p4") == """
      Ann Lee collected P1 from shelf A.
      Bo Hardy collected P4 from overflow.
      LEE, ANN also has P2 here (shelf B).

      """
  })
}

test "a wrong entry changes nothing" with scenarios {
  with_shop(() => {
    enter("arrive swift p1 small Ann")
    expect refusal_of("arrive swift P1 small Bo") == "P1 is already in the shop"
    expect refusal_of("arrive kite p2 small Bo") == "there's no courier KITE"
    expect refusal_of("collect p1 p2") == "there's no parcel P2 in the shop"
    expect refusal_of("collect p1 --on 2027-02-28") == "P1 didn't arrive until Mon 1 Mar 2027"
    expect refusal_of("collect p1 --on 2027-03-02") == "--on can't be later than today"
  })
}

test "a code that's named again counts once, where it's first named" with scenarios {
  with_door_numbers(() => {
    expect refusal_of("collect p1 p1 p99") == "there's no parcel P99 in the shop"
    expect output_of("collect P1 P3 p1 P5 P7 P3").starts_with("""
      Flat 2 Ann Lee collected P1 from shelf A.
      Smith 14, John Jr collected P3 from shelf A.
      9 High St, Bo Hardy collected P5 from shelf A.
      7 Raj Patel collected P7 from shelf A.
      Flat 2, Ann Lee also has P2 here (shelf A).
      """)
    expect refusal_of("collect p1 p1") == "there's no parcel P1 in the shop"
  })
}

test "the shopkeeper can move a parcel to anywhere that it fits" with scenarios {
  with_shop(() => {
    enter("arrive swift p1 small 'Ann Lee'")
    enter("arrive swift p2 large 'Tom Lea'")
    expect refusal_of("move p2 a") == "P2 doesn't fit on shelf A"
    expect refusal_of("move p2 z") == "there's no shelf Z"
    expect output_of("move p2 b").contains("| SHELF B ")
    expect output_of("move p1 b").ends_with("Take care: shelf B also has Tom Lea.\n")
    expect output_of("move p1 overflow").contains("| OVERFLOW ")
  })
}

test "overflow goes onto the shelves, oldest first, when the shopkeeper tidies" with scenarios {
  with_shop(() => {
    enter_all(["arrive swift p1 large Ann", "arrive swift p2 large Bo", "arrive swift p3 large Cy"])

    expect output_of("tidy") == "Nothing to move.\n"
    expect output_of("collect p1").ends_with("run `parcels tidy`.\n")
    expect output_of("find p2").starts_with("overflow")
    expect output_of("tidy") == "Move P2 (Bo) to shelf B.\n"

    go_to("2027-03-05")
    expect not output_of("hand-over swift p2").contains("tidy")  // P3 is due back too.
    expect output_of("tidy") == "Nothing to move.\n"
  })
}
