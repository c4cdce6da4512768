// Keeping a customer's parcels together, and lookalike names apart.
import server/scenarios
import ../main { enter, enter_all, enter_on, output_of, with_no_shop }
import ./shops { with_door_numbers, with_shop, with_stocked_shop }

test "a customer's parcels stay together, however each courier writes the name" with scenarios {
  with_shop(() => {
    (first, second) = each(
      ("Ann Lee 14", "LEE, ANN 14"),
      ("Ann Lee 14", "Ann Lee, 14"),
      ("Pat O’Neill", "Pat O´Neill"),
    )
    enter("arrive swift p1 small '{first}'")
    expect output_of("arrive swift p2 small '{second}'").contains("| SHELF A ")
    expect output_of("collect p1").ends_with("{second} also has P2 here (shelf A).\n")
  })
}

test "a parcel of any size joins its customer's others, whichever entry shelves it" with scenarios {
  with_stocked_shop(() => {
    size = each("small", "medium", "large")
    expect output_of("arrive kite k1 {size} 'Mia Green'").contains("| SHELF D ")
    for (away, back) in [("move k1 overflow", "tidy"), ("collect k1", "put-back k1")] {
      enter(away)
      enter(back)
      expect output_of("find k1").starts_with("shelf D ")
    }

    enter("correct k1 --size small")
    enter("move k1 a")
    expect output_of("correct k1 --size {each("medium", "large")}").contains("| SHELF D ")
  })
}

test "a door number before the name doesn't part a customer from her shelf" with scenarios {
  with_no_shop("2026-03-31", () => {
    enter_on("2026-03-02", [
      "shelf a --room 5",
      "shelf b --room 5",
      "courier swift --days 7",
      "arrive swift p1 small 'Ann Lee 15'",
      "arrive swift p2 small '14 Ann Lee'",
    ])

    expect output_of("--on 2026-03-02 arrive swift P3 small '14 Lee, Ann'") == """
      +---------------------------+
      | SHELF B                   |
      +---------------------------+
      | 14 Lee, Ann               |
      | P3, SWIFT, small          |
      | Collect by Mon 9 Mar 2026 |
      +---------------------------+
      14 Ann Lee also has P2 here (shelf B).

      """
  })
}

test "a collection mentions the customer's other parcels, wherever the door number stands"
    with scenarios {
  with_door_numbers(() => {
    expect output_of("collect P1 P3 P5 P7") == """
      Flat 2 Ann Lee collected P1 from shelf A.
      Smith 14, John Jr collected P3 from shelf A.
      9 High St, Bo Hardy collected P5 from shelf A.
      7 Raj Patel collected P7 from shelf A.
      Flat 2, Ann Lee also has P2 here (shelf A).
      Smith 14, Jr, John also has P4 here (shelf A).
      Bo Hardy 9 High St also has P6 here (shelf A).
      Raj Patel 7 also has P8 here (shelf A).

      """
  })
}

test "a shelf's label lists a customer's parcels together, wherever the door number stands"
    with scenarios {
  with_door_numbers(() => {
    codes =
      output_of("labels a").words().filter(word => word.starts_with("P") and word[1].is_digit())
    expect codes.join(" ") == "P7 P8 P5 P6 P1 P2 P9 P10 P3 P4"
  })
}

test "a label names every lookalike on the shelf, and all the customer's other parcels"
    with scenarios {
  with_no_shop("2027-03-01", () => {
    enter_all(["shelf b --room 6", "courier swift --days 3"])
    for number, name in ["Jo Smyth", "Bo Hardy", "Ann Smith", "Cy Smith", "Di Smit"] {
      enter("arrive swift p{number} small '{name}'")
    }

    enter("arrive swift p5 large 'Ann Smith'")
    expect output_of("arrive swift p6 small 'Ann Smith'").lines()[7..].join("\n") == """
      Take care: shelf B also has Jo Smyth.
      Take care: shelf B also has Cy Smith.
      Take care: shelf B also has Di Smit.
      Ann Smith also has P2 here (shelf B).
      Ann Smith also has P5 here (overflow).
      """
  })
}

test "a door number or an initial after the surname doesn't hide a lookalike" with scenarios {
  with_shop(() => {
    (first, second) =
      each(("Ann Lee 14a", "Ann Lee 92b"), ("Ann Lee 14a", "Tom Lea"), ("Smith A", "Smith J"))
    expect output_of("arrive swift p1 small '{first}'").contains("| SHELF A ")
    expect output_of("arrive swift p2 small '{second}'").contains("| SHELF B ")
  })
}

test "Jr doesn't hide a lookalike" with scenarios {
  with_stocked_shop(() => {
    expect output_of("arrive swift S3 small 'John Smyth'") == """
      +----------------------------+
      | SHELF B                    |
      +----------------------------+
      | John Smyth                 |
      | S3, SWIFT, small           |
      | Collect by Tue 10 Mar 2026 |
      +----------------------------+

      """
  })
}

test "two customers who live in flats aren't lookalikes" with scenarios {
  with_shop(() => {
    enter("arrive swift p1 small 'Ann Lee Flat 2'")
    label = output_of("arrive swift p2 small 'Bo Hardy Flat 3'")
    expect label.contains("| SHELF A ") and not label.contains("Take care")
  })
}

test "tidying or putting back a parcel beside a lookalike gives a warning" with scenarios {
  with_shop(() => {
    enter("arrive swift p1 large 'Ann Smith'")
    enter("arrive swift p2 medium 'Jo Smyth'")
    (away, back) = each(("move p2 overflow", "tidy"), ("collect p2", "put-back p2"))
    enter(away)
    expect output_of(back).ends_with("\nTake care: shelf B also has Ann Smith.\n")
  })
}
