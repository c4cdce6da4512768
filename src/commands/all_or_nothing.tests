// An entry is saved whole or not at all, even if something fails or two are made at once.
import server/scenarios { check_all_or_nothing, check_concurrent }
import ../main { enter, enter_all, go_to, with_no_shop }
import ./shops { with_shop }

table Concurrent | arguments: Str {
  arrive_ann     | "arrive swift p2 medium Ann"
  arrive_bo      | "arrive swift p3 medium Bo"
  collect        | "collect p1"
  close          | "close 2027-03-04"
  status         | "status"
}

test "two entries at once act as if one came after the other" with scenarios {
  set_time_limit(120s)
  first = each(Concurrent.all)
  second = each(Concurrent.all)
  with_shop(() => {
    enter("arrive swift p1 large Cyril")  // This leaves room for one medium parcel.
    check_concurrent(first.arguments, second.arguments)
  })
}

test "two entries that start a shop at once are both kept" with scenarios {
  with_no_shop("2027-03-01", () => check_concurrent("shelf a --room 2", "courier swift --days 3"))
}

test "a van and another entry at once act as if one came after the other" with scenarios {
  set_time_limit(120s)
  with_shop(() => {
    enter("arrive swift p1 small Ann")
    go_to("2027-03-05")
    check_concurrent(
      "hand-over swift",
      each("collect p1", "close 2027-03-04", "correct p1 --until 2027-03-09"),
    )
  })
}

test "two changes to one van at once are both kept" with scenarios {
  with_shop(() => {
    check_concurrent("van swift mon", each("van swift --share 2", "no-van swift 2027-03-08"))
  })
}

test "a removal and another entry at once act as if one came after the other" with scenarios {
  set_time_limit(120s)
  with_shop(() => {
    enter_all(["arrive swift p1 small Ann", "arrive swift p2 small Ann"])

    enter("collect p2")
    go_to("2027-03-05")
    check_concurrent(
      "remove-courier swift",
      each("arrive swift p3 small Bo", "put-back p2", "close 2027-03-04", "van swift mon"),
    )
  })
}

test "whatever fails, an arrival is saved whole or not at all" with scenarios {
  with_shop(() => check_all_or_nothing("arrive swift p1 small Ann", reads: ["status"]))
}

test "whatever fails, a van's pile is handed over whole or not at all" with scenarios {
  with_shop(() => {
    enter_all(["arrive swift p1 small Ann", "arrive swift p2 small Ann"])

    go_to("2027-03-05")
    check_all_or_nothing("hand-over swift", reads: ["status"])
  })
}

test "whatever fails, a courier goes with its parcels or not at all" with scenarios {
  with_shop(() => {
    enter("arrive swift p1 small Ann")
    go_to("2027-03-05")
    check_all_or_nothing("remove-courier swift", reads: ["status"])
  })
}
