// The shops that several files of tests start from.
import ../main { enter, enter_all, enter_on, with_no_shop }

// A small shop with no parcels yet. It's Monday 1 March 2027.
pub fn with_shop(scene: fn()) {
  with_no_shop("2027-03-01", () => {
    enter_all(["shelf a --room 2 --largest small", "shelf b --room 6", "courier swift --days 3"])
    scene()
  })
}

// A shop in use, whose three parcels came on Monday 2 March 2026. It's now the day after.
pub fn with_stocked_shop(scene: fn()) {
  with_no_shop("2026-03-03", () => {
    enter_on("2026-03-02", [
      "shelf a --room 10 --largest small",
      "shelf b --room 12 --largest medium",
      "shelf c --room 8",
      "shelf d --room 12",
      "courier swift --days 7",
      "courier kite --days 5 --counting working --count-arrival-day",
      "courier owl --days 10 --counting open",
      "closed-weekly sun",
      "arrive swift s8 large 'Mia Green'",
      "move s8 d",
      "arrive owl o1 small 'John Smith Jr'",
      "arrive swift s9 medium 'Eve De Souza'",
    ])

    scene()
  })
}

// A nearly full shop, whose last entries were on Tuesday 17 March 2026. O1 and K1 were due back by
// then, and S1 and K2 the day after. It's now Saturday.
pub fn with_full_shop(scene: fn()) {
  with_no_shop("2026-03-21", () => {
    enter_all([
      "shelf a --room 6 --largest small",
      "shelf b --room 14",
      "courier swift --days 7",
      "courier kite --days 5 --counting working",
      "courier owl --days 10",
      "closed-weekly sun",
      "--on 2026-03-02 arrive swift h1 small 'Ann Lee'",
      "--on 2026-03-02 arrive swift h2 small 'Bo Hardy'",
      "--on 2026-03-02 arrive swift h3 small 'Cal Webb'",
      "--on 2026-03-02 arrive swift h4 small 'Dee Quinn'",
      "--on 2026-03-03 collect h1 h2 h3 h4",
      "--on 2026-03-05 arrive owl o1 small 'Eve Brown'",
      "--on 2026-03-09 arrive kite k1 large 'Raj Patel'",
      "--on 2026-03-10 arrive swift s1 medium 'Mia Green'",
      "--on 2026-03-10 arrive kite k2 small 'Tom Jones'",
    ])

    // Four of these fill shelf A, and the rest go on shelf B.
    for number in 2..=9 {
      enter("--on 2026-03-17 arrive swift s{number} small {number}")
    }

    scene()
  })
}

pub fn set_timetables() {
  enter_on("2026-03-17", [
    "van kite fri mon wed --at 16:00 --share 2",
    "van swift --share 3",
    "hours 10:00 18:00",
    "no-van owl 2026-03-18",
  ])
}

// Shelf A has P1 to P10. The first eight are four customers' pairs, and the last two are
// namesakes'.
pub fn with_door_numbers(scene: fn()) {
  with_no_shop("2027-03-01", () => {
    enter_all(["shelf a --room 20 --largest small", "courier swift --days 3"])
    for at, name in [
      "Flat 2 Ann Lee",
      "Flat 2, Ann Lee",
      "Smith 14, John Jr",
      "Smith 14, Jr, John",
      "9 High St, Bo Hardy",
      "Bo Hardy 9 High St",
      "7 Raj Patel",
      "Raj Patel 7",
      "Flat 3 Ann Lee",
      "John Smith 14",
    ] {
      enter("arrive swift p{at + 1} small '{name}'")
    }

    scene()
  })
}
