// An entry that looks like a slip of more than 31 days needs --long.
import server/scenarios
import ../main { enter, enter_all, output_of, refusal_of }
import ./shops { with_shop, with_stocked_shop }

test "an arrival with last year typed in --on is refused" with scenarios {
  with_stocked_shop(() => {
    expect refusal_of("--on 2025-03-03 arrive swift S3 small 'Raj Patel'").contains("--long")
  })
}

test "an arrival needs --long 32 days before the latest, even one that has left" with scenarios {
  with_shop(() => {
    enter("arrive swift p1 small Ann --on 2026-03-01")  // There's nothing to compare with.
    enter("arrive swift p2 small Bo --on 2027-02-10")
    enter(each("find p2", "collect p2", "hand-over swift p2"))
    enter("arrive swift p3 small Cy --on 2027-01-10")
    expect refusal_of("arrive swift p4 small Di --on 2027-01-09")
      == "that's more than 31 days before the latest arrival, so add --long if it's right"
    expect output_of("arrive swift p4 small Di --on 2027-01-09 --long").contains("Tue 12 Jan 2027")
  })
}

test "a slip in a courier's days is refused" with scenarios {
  with_stocked_shop(() => {
    expect refusal_of("courier {each("kite", "new")} --days {each(32, 700)}").contains("--long")
  })
}

test "a courier that's saved with more than 31 days goes on working" with scenarios {
  with_shop(() => {
    enter("courier kite --days 31")
    enter("courier kite --days 40 --long")
    expect output_of("arrive kite p1 small Ann").contains("Sat 10 Apr 2027")
    expect refusal_of("courier kite --days 40 --counting open").contains("--long")
  })
}

test "a closure needs --long for 32 days, but not for 31" with scenarios {
  with_shop(() => {
    expect refusal_of("close 2027-03-01 2027-04-01").contains("--long")
    enter("close 2027-03-01 2027-03-31")
    enter("close 2027-03-01 2027-04-01 --long")
  })
}

test "listing the open days as the closed ones is refused" with scenarios {
  with_stocked_shop(() => {
    expect refusal_of("closed-weekly tue wed thu fri sat sun").contains("--long")
  })
}

test "closed-weekly needs --long to put off any last day by 32 days, but not by 31" with scenarios {
  with_shop(() => {
    enter("courier kite --days 6 --counting open")
    enter_all([
      "arrive swift p1 small Ann",
      "arrive kite p2 small Ann",
      "arrive kite p3 small Ann",
      "arrive swift p4 small Ann",
    ])

    enter("collect p3")  // Nothing is promised for a parcel that has left.
    only_mondays = "closed-weekly tue wed thu fri sat sun"
    enter("correct p2 --until 2027-03-11")
    expect refusal_of(only_mondays)
      == "that puts off a last day by more than 31 days, so add --long if it's right"
    is_confirmed = each(false, true)
    if not is_confirmed { enter("correct p2 --until 2027-03-12") }
    expect output_of(if is_confirmed { "{only_mondays} --long" } else { only_mondays })
      .contains("P2  until Mon 12 Apr 2027")
  })
}

test "a correction with next year typed in --until needs --long" with scenarios {
  with_shop(() => {
    enter_all(["arrive swift p9 large Ann", "closed-weekly sun", "correct p9 --until 2027-03-14"])
    expect refusal_of("correct p9 --until 2028-03-16").contains("--long")
    expect output_of("correct p9 --until 2028-03-16 --long").contains("Thu 16 Mar 2028")
  })
}

test "a correction that adds more than 31 days needs --long, however it adds them" with scenarios {
  with_shop(() => {
    enter_all([
      "courier kite --days 34 --long",
      "courier owl --days 35 --long",
      "arrive swift p1 small Ann",
      "arrive swift p2 small Bo",
    ])
    expect output_of("correct p1 {each("--until 2027-04-04", "--courier kite")}")
      .contains("Sun 4 Apr")
    too_long = each("--until 2027-04-05", "--courier owl", "--courier kite --until 2027-04-05")
    expect refusal_of("correct p2 {too_long}").contains("--long")
    expect output_of("correct p2 {too_long} --long").contains("Mon 5 Apr")
  })
}
