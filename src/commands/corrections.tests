// Mending a wrong entry with `correct` and `put-back`.
import server/scenarios { move_clock }
import ../main { enter, enter_all, go_to, output_of, refusal_of }
import ./shops { with_shop, with_stocked_shop }

test "a parcel's details can be corrected, but its promise never shrinks" with scenarios {
  with_shop(() => {
    enter_all(["courier kite --days 9", "arrive swift p1 small Ann", "arrive swift p2 small Bo"])
    expect output_of("correct p1 --name Anna").contains("| SHELF A ")
    expect output_of("correct p1 --code p9 --size large --courier kite") == """
      +----------------------------+
      | SHELF B                    |
      +----------------------------+
      | Anna                       |
      | P9, KITE, large            |
      | Collect by Wed 10 Mar 2027 |
      +----------------------------+

      """
    expect output_of("correct p9 --courier swift").contains("Wed 10 Mar")
    expect refusal_of("correct p9 --until 2027-03-09")
      == "P9 is already promised until Wed 10 Mar 2027"
    enter("closed-weekly sun")
    expect output_of("correct p9 --until 2027-03-14").contains("Mon 15 Mar")
    expect refusal_of("correct p9 --code p2") == "P2 is already in the shop"
    expect refusal_of("correct p9", 2).contains("say what to correct")
  })
}

test "a correction never quotes a promise that wasn't made" with scenarios {
  with_shop(() => {
    enter("courier kite --days 9")
    enter("arrive swift p1 small Ann")
    expect refusal_of("correct p1 --courier kite --until 2027-03-03")
      == "P1 is already promised until Thu 4 Mar 2027"

    // KITE's own period is longer than what was asked for.
    expect output_of("correct p1 --courier kite --until 2027-03-06").contains("Wed 10 Mar")
  })
}

test "a corrected parcel stays where it is, though a new arrival would go elsewhere"
    with scenarios {
  with_shop(() => {
    enter("courier kite --days 9")
    enter("arrive swift p1 medium Ann")
    enter("correct p1 --size small")  // Shelf A is for small parcels, and is empty.
    place = each("b", "overflow")
    enter("move p1 {place}")
    correction = each(
      "--name Bo",
      "--code p2",
      "--courier kite",
      "--until 2027-03-09",
      "--size small",
      "--size large",
    )
    expect output_of("correct p1 {correction}")
      .contains(if place == "b" { "| SHELF B " } else { "| OVERFLOW " })
  })
}

test "a name that's corrected to a lookalike stays on its shelf, with a warning" with scenarios {
  with_shop(() => {
    enter("arrive swift p1 small 'Ann Smith'")
    enter("arrive swift p2 small 'Jo Hardy'")
    label = output_of("correct p2 --name 'Jo Smyth'")
    expect label.contains("| SHELF A ")
      and label.ends_with("Take care: shelf A also has Ann Smith.\n")
  })
}

test "a parcel that's put back gets a shelf, and the closures that it missed" with scenarios {
  with_shop(() => {
    enter("arrive swift p1 small Ann")
    expect refusal_of("put-back p1") == "P1 is already in the shop"
    expect refusal_of("put-back p2") == "no parcel P2 was ever received"
    go_to("2027-03-05")
    enter(each("collect p1", "hand-over swift"))
    enter("close 2027-03-04")
    enter("put-back p1")
    expect output_of("find p1") == "shelf A  Ann  P1  SWIFT  small  until Fri 5 Mar 2027\n"
  })
}

test "put-back takes the parcel that left last, though it was entered first" with scenarios {
  with_stocked_shop(() => {
    enter_all([
      "--on 2026-03-02 arrive swift s1 small 'Ann Lee'",
      "--on 2026-03-02 arrive swift s2 small 'Bo Hardy'",
      "collect s2",
    ])
    move_clock(24h)
    enter("correct s1 --code s2")
    enter("collect s2")
    expect output_of("put-back S2") == """
      +---------------------------+
      | SHELF A                   |
      +---------------------------+
      | Ann Lee                   |
      | S2, SWIFT, small          |
      | Collect by Mon 9 Mar 2026 |
      +---------------------------+

      """
  })
}
