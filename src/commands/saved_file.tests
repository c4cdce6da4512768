// Reading a file that is old, damaged or edited by hand.
import server/scenarios { write_file }
import ../main { edit_by_hand, enter, enter_all, output_of, refusal_of }
import ./shops { with_shop }

test "a file from before there were hours and timetables gets the usual ones" with scenarios {
  with_shop(() => {
    new_shop = output_of("status")
    write_file(
      "parcels.json",
      `{"shelves":{"A":{"room":2,"largest":"small"},"B":{"room":6,"largest":"large"}},`
        + `"couriers":{"SWIFT":{"days":3,"counting":"calendar","counts_arrival_day":false}},`
        + `"calendar":{"closed_weekdays":[],"closed_days":[]},"parcels":[]}`,
    )
    expect output_of("status") == new_shop
  })
}

test "a damaged file is never saved over" with scenarios {
  with_shop(() => {
    write_file("parcels.json", each("", `{"shelves":`, `{"newer":1}`))
    expect refusal_of("shelf c --room 1", 2).starts_with("parcels.json is damaged")
  })
}

test "a file whose shelf was overfilled by hand is refused" with scenarios {
  with_shop(() => {
    enter("arrive swift p1 large Ann")
    edit_by_hand(`"room":6`, `"room":3`)
    expect refusal_of("status", 2).contains("a shelf has more than it holds")
  })
}

test "a file with a missing shelf or an early return is refused" with scenarios {
  with_shop(() => {
    enter("arrive swift p1 large Ann")
    (place, reason) = each(
      (`{"shelf":"Z"}`, "a shelf that's missing or too small"),
      (`{"shelf":"A"}`, "a shelf that's missing or too small"),
      (`{"returned":"2027-03-04"}`, "returned before its last day had ended"),
    )
    edit_by_hand(`{"shelf":"B"}`, place)
    expect refusal_of("status", 2).contains(reason)
  })
}

test "a file with a wrong time, share or hours is refused" with scenarios {
  with_shop(() => {
    enter_all(["hours 10:00 18:00", "van swift --at 16:00 --share 2"])

    (was, now) = each(("16:00", "24:00"), (`"share":2`, `"share":0`), ("18:00", "10:00"))
    edit_by_hand(was, now)
    expect refusal_of("tomorrow", 2).starts_with("parcels.json is damaged")
  })
}

test "a shop that never opens is refused in the same words, in an entry or a file" with scenarios {
  with_shop(() => {
    enter_all(["hours 10:00 18:00", "closed-weekly sun"])
    (entry, was, now) = each(
      ("hours 10:00 09:00", "18:00", "09:00"),
      (
        "closed-weekly mon tue wed thu fri sat sun",
        `["sun"]`,
        `["mon","tue","wed","thu","fri","sat","sun"]`,
      ),
    )
    reason = refusal_of(entry)
    edit_by_hand(was, now)
    expect refusal_of("status", 2).contains(reason)
  })
}

test "a file in which two parcels in the shop share a code is refused" with scenarios {
  with_shop(() => {
    enter("arrive swift p1 small Ann")
    enter("arrive swift p2 small Bo --on 2027-02-20")
    edit_by_hand(`"P2"`, each(`"P1"`, `"p1"`))
    expect refusal_of(each("returns", "hand-over swift"), 2)
      == "parcels.json is damaged: two parcels in the shop have the code P1"
  })
}

test "a file in which a code was used again is read" with scenarios {
  with_shop(() => {
    enter_all(["arrive swift p1 small Ann", "collect p1", "arrive swift p1 small Bo"])

    expect output_of("collect p1") == "Bo collected P1 from shelf A.\n"
    expect output_of("status").ends_with("2 collected, 0 returned.\n")
  })
}
