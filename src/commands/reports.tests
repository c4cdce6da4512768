// What `find`, `labels` and `status` say about the parcels.
import server/scenarios
import ../main { enter, enter_all, go_to, output_of, refusal_of }
import ./shops { with_shop, with_stocked_shop }

test "parcels are found by part of a name or a code" with scenarios {
  with_shop(() => {
    enter_all([
      "arrive swift sw100 small 'Zoë Smith'",
      "arrive swift sw200 small 'Zoë Smith'",
      "arrive swift sw300 small 'Jo Smyth'",
      "collect sw100",
    ])
    expect output_of("find 'smith zoe'").contains("SW200")
    expect output_of("find smith") == """
      shelf A                   Zoë Smith  SW200  SWIFT  small  until Thu 4 Mar 2027
      collected Mon 1 Mar 2027  Zoë Smith  SW100  SWIFT  small
      Similar names:
      shelf B  Jo Smyth  SW300  SWIFT  small  until Thu 4 Mar 2027

      """
    go_to("2027-03-31")
    expect output_of("find 100").starts_with("collected Mon 1 Mar 2027")
    go_to("2027-04-01", 0s)
    expect output_of("find 300")
      == "shelf B  Jo Smyth  SW300  SWIFT  small  due back, last day was Thu 4 Mar 2027\n"
    expect output_of("find 100") == "Nothing matches 100.\n"
    expect output_of("find sw100").starts_with("collected Mon 1 Mar 2027")
  })
}

test "a name is found when its words are typed as one" with scenarios {
  with_stocked_shop(() => {
    expect output_of("find {each("desouza", "desou")}")
      == "shelf B  Eve De Souza  S9  SWIFT  medium  until Mon 9 Mar 2026\n"
    expect output_of("find esouza").starts_with("Nothing matches esouza.\n")
  })
}

test "shelf labels list what's there, and flag lookalikes" with scenarios {
  with_shop(() => {
    enter_all([
      "arrive swift p1 large 'Zoë Smith'",
      "arrive swift p2 medium 'Jo Smyth'",
      "arrive swift p3 large 王伟",
    ])
    expect output_of("labels") == """
      +----------------------+
      | SHELF A, up to small |
      +----------------------+
      | empty                |
      +----------------------+

      +----------------------------------------------------------------+
      | SHELF B, up to large                                           |
      +----------------------------------------------------------------+
      | Jo Smyth   P2  SWIFT  medium  until Thu 4 Mar 2027  CHECK NAME |
      | Zoë Smith  P1  SWIFT  large   until Thu 4 Mar 2027  CHECK NAME |
      +----------------------------------------------------------------+

      +----------------------------------------------+
      | OVERFLOW                                     |
      +----------------------------------------------+
      | 王伟  P3  SWIFT  large  until Thu 4 Mar 2027 |
      +----------------------------------------------+

      """
    expect output_of("labels a").lines().size == 5
    expect refusal_of("labels z") == "there's no shelf Z"
  })
}

test "the totals account for every parcel" with scenarios {
  with_shop(() => {
    for number in 1..=10 { enter("arrive swift p{number} medium Ann") }

    go_to("2027-03-05")
    enter("collect p4")
    enter("hand-over swift p5 p6")
    expect output_of("status")
      .ends_with("Received 10: 3 on shelves, 4 in overflow, 1 collected, 2 returned.\n")
    expect refusal_of("shelf b --room 5")
      == "shelf B has parcels that would no longer fit, so move them first"
  })
}
