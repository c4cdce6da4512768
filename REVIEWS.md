# Reviews

## 9 Jan 2027, after `remove-courier`
Tried on the built program: 15,000 random entries, some backdated, checking room, couriers, piles and
that a refusal saves nothing; about 65 pairs of names in several scripts; the years 1 and 9999; time
zones; a file that's cut short, empty, foreign, linked or piped in; 80 entries at once, half through a
link; a full disk for the output; and following `tomorrow`'s advice. Nothing was lost, and nothing
panicked. With ten years on record and 600 in overflow, the slowest command took 7 s. `labels` took
11 s for one shelf of 10,000 parcels.

### Bugs, worst first
Each starts in an empty folder.

**1. `tomorrow` gives a van room that `tidy` then uses for overflow.**

    parcels shelf A --room 2 --largest small
    parcels shelf B --room 3 --largest medium
    parcels courier swift --days 7
    parcels arrive swift P1 small "Raj Patel"
    parcels arrive swift P2 small "Bo Hardy"
    parcels arrive swift P3 small "Ann Lee"      # shelf B
    parcels arrive swift P4 medium "Max Webb"
    parcels arrive swift P5 small "Ann Lee"      # overflow
    parcels collect P1 P2 P4                     # says to run tidy
    parcels tomorrow

- Right: accept 1 small, and no medium. Overflow takes its room before the van delivers, and `tidy`
  puts P5 on B with Ann Lee's other parcel, so no shelf has room for a medium. Rule 11 of NOTES.md
  rules the medium out, and nothing here is a guess: both names are on record, and nothing is
  expected to leave.
- Seen: "accept 2 (about 1 small, 1 medium, 0 large)". After `tidy`, the medium went to overflow, and
  `tomorrow` itself said 1.
- A lookalike does the same. Give A room 3 and B room 2, and call P3 Ann Smith and P5 Jo Smyth.

**2. A name that starts with its door number becomes two customers when it's written with a comma.**

    parcels shelf A --room 5
    parcels shelf B --room 5
    parcels courier swift --days 7
    parcels arrive swift P1 small "14 Ann Lee"
    parcels arrive swift P2 small "14 Lee, Ann"
    parcels collect P1

- Right: both on one shelf, and `collect` says that she also has P2. NOTES.md makes names one customer
  if they differ only in "Surname, First" order, "wherever that puts a door number".
- Seen: P1 on A and P2 on B, kept apart as lookalikes. `collect` didn't mention P2, so she'd leave
  without it. "Flat 2 Ann Lee" and "Flat 2, Ann Lee" did the same.

**3. `tomorrow` expects one collection too few when the chances add up to exactly a whole number.**

    parcels shelf A --room 10 --largest small
    parcels courier swift --days 7
    parcels van swift --at 20:00
    for i in $(seq 9); do parcels --on 2027-01-04 arrive swift O$i small "Ann Lee"; done
    parcels --on 2027-01-05 collect O1
    parcels --on 2027-01-06 collect O2 O3 O4 O5 O6 O7 O8 O9
    for i in $(seq 10); do parcels --on 2027-01-07 arrive swift N$i small "Bo Hardy"; done
    parcels --on 2027-01-07 tomorrow

- Right: accept 1, with 1 collected. Each of the ten has a chance of 1 in 10 (one of nine left, and the
  program counts one more that stayed). NOTES.md adds those up and rounds down, which gives 1.
- Seen: "accept 0", with "0 collected". With twenty such parcels it does expect 2. It isn't every
  whole number, and here it errs toward accepting too few.

**4. A code that's scanned twice is said not to be in the shop, though it is.** With P1 on a shelf, run
`parcels collect P1 P1`.

- Right: collect it once, or refuse and say that it was named twice.
- Seen: "there's no parcel P1 in the shop", with exit code 1, while `find P1` still shows it on its
  shelf. A shopkeeper who believes that leaves it on record. `hand-over` says the same of a due parcel.

### Gaps, for the owner to decide
Each was tried, and could hurt. The first two aren't spelled out in NOTES.md. The rest look deliberate.
- **A van's parcels may only fit in the plan's order,** which isn't printed. With empty shelves of 5
  and 3, `tomorrow` says 2 small, 1 medium and 1 large. Entered in that order, the large overflows.
- **A late entry gets today's terms.** Cut a courier from 7 days to 3, then enter an arrival from five
  days ago with `--on`. It's on today's return pile, two days before its old period would end.
- **A courier can't be removed while one of its parcels can be collected** (NOTES.md's open question).
  Meanwhile `tomorrow` gave it 5 of 11 places. The refusal does keep SPEC.md's promise to customers.
- **Some slips make promises that can't be taken back, without `--long`.** Listing the open days in
  `closed-weekly` while the shop is empty held the next parcel for nine weeks. A wrong `close` of up to
  31 days holds parcels past its end, even after `reopen`.
- **The first arrival's date isn't checked.** With last year in `--on`, it's on today's return pile.
- **`put-back` can take the wrong parcel** when two with one code left on the same day. It shelved the
  one that had really gone.
- **Unlisted endings hide a lookalike.** "Jo Smyth" went beside "John Smith Junior" with no warning.
  "John Smith III" and "John Smith No 14" don't look like her either.
- **Hand edits are trusted.** A shortened last day sent a parcel to its pile early, and a due parcel
  whose courier was deleted was on no pile.
