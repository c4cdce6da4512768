// Files in today's layout, written out by hand so that a renamed field is noticed.
import server/scenarios { write_file }
import ../main { output_of, refusal_of, with_no_shop }

const swift_terms = `{"days":7,"counting":"calendar","counts_arrival_day":false}`
const kite_terms = `{"days":3,"counting":"open","counts_arrival_day":false}`

// A courier, its terms, and the days of arrival and of last collection.
data Batch { courier: Text, terms: Text, arrived: Text, last_day: Text }

fn Batch.parcel(self, code: Str, customer: Str, size: Str, place: Str) -> Text {
  """
    \{"details":\{"code":"{code}","courier":"{@courier}","customer":"{customer}","size":"{size}"},
    "arrived":"{@arrived}","terms":{@terms},"last_day":"{@last_day}","place":{place}}
    """
}

fn swift_batch(arrived: Str, last_day: Str) -> Batch {
  Batch { courier: "SWIFT", terms: swift_terms, arrived, last_day }
}

test "a saved shop with full shelves is carried on from" with scenarios {
  swift = swift_batch("2026-03-02", "2026-03-09")
  kite = Batch { ..swift, courier: "KITE", terms: kite_terms, last_day: "2026-03-05" }
  parcels = [
    swift.parcel("P1", "14 Ann Lee", "small", `{"shelf":"A"}`),
    kite.parcel("K1", "Tom Lea", "large", `{"shelf":"B"}`),
    swift.parcel("P2", "Bo Hardy", "small", `{"shelf":"A"}`),
    swift.parcel("P3", "Lee, Ann 14", "small", `{"shelf":"A"}`),
    kite.parcel("K2", "Ann Lee 92", "medium", `{"shelf":"B"}`),
    swift.parcel("P4", "Jo Smyth", "medium", `"overflow"`),
    swift.parcel("P5", "Ann Smith", "small", `"overflow"`),
  ]
  saved = """
    \{"shelves":\{"A":\{"room":3,"largest":"small"},"B":\{"room":6,"largest":"large"}},
    "couriers":\{"SWIFT":{swift_terms},"KITE":{kite_terms}},
    "calendar":\{"closed_weekdays":[],"closed_days":[],"kept_open":[],"overruled":[]},
    "timetables":\{"KITE":
    \{"days":["mon","wed","fri"],"at":"16:00","share":2,"canceled":["2026-03-06"]}},
    "parcels":[{parcels.join(",")}]}
    """
  with_no_shop("2026-03-03", () => {
    write_file("parcels.json", saved)
    expect output_of("labels") == """
      +-----------------------------------------------------+
      | SHELF A, up to small                                |
      +-----------------------------------------------------+
      | 14 Ann Lee   P1  SWIFT  small  until Mon 9 Mar 2026 |
      | Lee, Ann 14  P3  SWIFT  small  until Mon 9 Mar 2026 |
      | Bo Hardy     P2  SWIFT  small  until Mon 9 Mar 2026 |
      +-----------------------------------------------------+

      +----------------------------------------------------------------+
      | SHELF B, up to large                                           |
      +----------------------------------------------------------------+
      | Ann Lee 92  K2  KITE  medium  until Thu 5 Mar 2026  CHECK NAME |
      | Tom Lea     K1  KITE  large   until Thu 5 Mar 2026  CHECK NAME |
      +----------------------------------------------------------------+

      +----------------------------------------------------------------+
      | OVERFLOW                                                       |
      +----------------------------------------------------------------+
      | Ann Smith  P5  SWIFT  small   until Mon 9 Mar 2026  CHECK NAME |
      | Jo Smyth   P4  SWIFT  medium  until Mon 9 Mar 2026  CHECK NAME |
      +----------------------------------------------------------------+

      """
    expect output_of("close 2026-03-04 2026-03-05") == """
      Closed from Wed 4 Mar 2026 to Thu 5 Mar 2026.
      Now held for longer:
        shelf B  Tom Lea     K1  until Sat 7 Mar 2026
        shelf B  Ann Lee 92  K2  until Sat 7 Mar 2026

      """
    expect refusal_of("correct K1 --until 2026-04-08").contains("--long")
    expect output_of("correct K1 --size small") == """
      +---------------------------+
      | SHELF B                   |
      +---------------------------+
      | Tom Lea                   |
      | K1, KITE, small           |
      | Collect by Sat 7 Mar 2026 |
      +---------------------------+
      Take care: shelf B also has Ann Lee 92.

      """
    expect output_of("tidy") == """
      Move P4 (Jo Smyth) to shelf B.
      Move P5 (Ann Smith) to shelf B.
      Take care: shelf B also has Jo Smyth.

      """
    expect output_of("status") == """
      Shelf  Up to  Parcels  Spaces used
      A      small        3       3 of 3
      B      large        4       6 of 6

      Courier  Holds for
      SWIFT    7 calendar days after arrival
      KITE     3 open days after arrival

      SWIFT calls mon, tue, wed, thu, fri, sat, sun at 08:00, share 1.
      KITE calls mon, wed, fri at 16:00, share 2.
      No KITE van on Fri 6 Mar 2026.

      Open from 08:00 to 20:00.
      Open all week.
      Closed on Wed 4 Mar 2026.
      Closed on Thu 5 Mar 2026.

      Received 7: 7 on shelves, 0 in overflow, 0 collected, 0 returned.

      """
  })
}

test "a saved shop remembers that a closed Sunday had been kept open" with scenarios {
  gone = swift_batch("2026-03-07", "2026-03-14")
  here = swift_batch("2026-03-12", "2026-03-19")
  parcels = ["O1", "O2", "O3"].map(
    code => gone.parcel(code, "Ann Lee", "small", `{"collected":"2026-03-08"}`)
  ) + ["N1", "N2", "N3", "N4"].map(code => here.parcel(code, "Bo Hardy", "small", `{"shelf":"A"}`))
  saved = """
    \{"shelves":\{"A":\{"room":4,"largest":"small"}},"couriers":\{"SWIFT":{swift_terms}},
    "calendar":\{"closed_weekdays":["sun"],"closed_days":["2026-03-08"],
    "kept_open":[],"overruled":["2026-03-08"]},
    "timetables":\{"SWIFT":
    \{"days":["mon","tue","wed","thu","fri","sat","sun"],"at":"20:00","share":1,"canceled":[]}},
    "parcels":[{parcels.join(",")}]}
    """
  with_no_shop("2026-03-12", () => {
    write_file("parcels.json", saved)
    expect output_of("reopen 2026-03-08")
      == "Usual opening on Sun 8 Mar 2026. The last days that were promised still stand.\n"
    expect output_of("tomorrow") == """
      Fri 13 Mar 2026: accept 3 parcels.
      20:00 SWIFT: accept 3 (about 3 small, 0 medium, 0 large). Gone by then: 0 returned, 3 collected.
      Lately 100% of the parcels here leave each open day, going by 3 that left.

      """
  })
}
