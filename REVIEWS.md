# Reviews
Bugs 1 to 5 and 7 below have since been mended. Bug 6 is still open.

## 9 Jan 2027, after `remove-courier`
Tried on the built program: 15,000 random entries, some backdated, checking room, couriers, piles and
that a refusal saves nothing; about 65 pairs of names in several scripts; the years 1 and 9999; time
zones; a file that's cut short, empty, foreign, linked or piped in; 80 entries at once, half through a
link; a full disk for the output; and following `tomorrow`'s advice. Nothing was lost, and nothing
panicked. With ten years on record and 600 in overflow, the slowest command took 7 s. `labels` took
11 s for one shelf of 10,000 parcels.

### Bugs, worst first
Each starts in an empty folder.

**1. `tomorrow` gives a van room that `tidy` then uses for overflow.**

    parcels shelf A --room 2 --largest small
    parcels shelf B --room 3 --largest medium
    parcels courier swift --days 7
    parcels arrive swift P1 small "Raj Patel"
    parcels arrive swift P2 small "Bo Hardy"
    parcels arrive swift P3 small "Ann Lee"      # shelf B
    parcels arrive swift P4 medium "Max Webb"
    parcels arrive swift P5 small "Ann Lee"      # overflow
    parcels collect P1 P2 P4                     # says to run tidy
    parcels tomorrow

- Right: accept 1 small, and no medium. Overflow takes its room before the van delivers, and `tidy`
  puts P5 on B with Ann Lee's other parcel, so no shelf has room for a medium. Rule 11 of NOTES.md
  rules the medium out, and nothing here is a guess: both names are on record, and nothing is
  expected to leave.
- Seen: "accept 2 (about 1 small, 1 medium, 0 large)". After `tidy`, the medium went to overflow, and
  `tomorrow` itself said 1.
- A lookalike does the same. Give A room 3 and B room 2, and call P3 Ann Smith and P5 Jo Smyth.

**2. A name that starts with its door number becomes two customers when it's written with a comma.**

    parcels shelf A --room 5
    parcels shelf B --room 5
    parcels courier swift --days 7
    parcels arrive swift P1 small "14 Ann Lee"
    parcels arrive swift P2 small "14 Lee, Ann"
    parcels collect P1

- Right: both on one shelf, and `collect` says that she also has P2. NOTES.md makes names one customer
  if they differ only in "Surname, First" order, "wherever that puts a door number".
- Seen: P1 on A and P2 on B, kept apart as lookalikes. `collect` didn't mention P2, so she'd leave
  without it. "Flat 2 Ann Lee" and "Flat 2, Ann Lee" did the same.

**3. `tomorrow` expects one collection too few when the chances add up to exactly a whole number.**

    parcels shelf A --room 10 --largest small
    parcels courier swift --days 7
    parcels van swift --at 20:00
    for i in $(seq 9); do parcels --on 2027-01-04 arrive swift O$i small "Ann Lee"; done
    parcels --on 2027-01-05 collect O1
    parcels --on 2027-01-06 collect O2 O3 O4 O5 O6 O7 O8 O9
    for i in $(seq 10); do parcels --on 2027-01-07 arrive swift N$i small "Bo Hardy"; done
    parcels --on 2027-01-07 tomorrow

- Right: accept 1, with 1 collected. Each of the ten has a chance of 1 in 10 (one of nine left, and the
  program counts one more that stayed). NOTES.md adds those up and rounds down, which gives 1.
- Seen: "accept 0", with "0 collected". With twenty such parcels it does expect 2. It isn't every
  whole number, and here it errs toward accepting too few.

**4. A code that's scanned twice is said not to be in the shop, though it is.** With P1 on a shelf, run
`parcels collect P1 P1`.

- Right: collect it once, or refuse and say that it was named twice.
- Seen: "there's no parcel P1 in the shop", with exit code 1, while `find P1` still shows it on its
  shelf. A shopkeeper who believes that leaves it on record. `hand-over` says the same of a due parcel.

### Gaps, for the owner to decide
Each was tried, and could hurt. The first two aren't spelled out in NOTES.md. The rest look deliberate.
- **A van's parcels may only fit in the plan's order,** which isn't printed. With empty shelves of 5
  and 3, `tomorrow` says 2 small, 1 medium and 1 large. Entered in that order, the large overflows.
- **A late entry gets today's terms.** Cut a courier from 7 days to 3, then enter an arrival from five
  days ago with `--on`. It's on today's return pile, two days before its old period would end.
- **A courier can't be removed while one of its parcels can be collected** (NOTES.md's open question).
  Meanwhile `tomorrow` gave it 5 of 11 places. The refusal does keep SPEC.md's promise to customers.
- **Some slips make promises that can't be taken back, without `--long`.** Listing the open days in
  `closed-weekly` while the shop is empty held the next parcel for nine weeks. A wrong `close` of up to
  31 days holds parcels past its end, even after `reopen`.
- **The first arrival's date isn't checked.** With last year in `--on`, it's on today's return pile.
- **`put-back` can take the wrong parcel** when two with one code left on the same day. It shelved the
  one that had really gone.
- **Unlisted endings hide a lookalike.** "Jo Smyth" went beside "John Smith Junior" with no warning.
  "John Smith III" and "John Smith No 14" don't look like her either.
- **Hand edits are trusted.** A shortened last day sent a parcel to its pile early, and a due parcel
  whose courier was deleted was on no pile.

## 9 Jan 2027, a second look
The code hasn't changed, so the four bugs above still stand. Tried on the built program: `tomorrow`
on 3,000 random shops against NOTES.md worked out in exact fractions, which agreed every time; the 24
given cases; files saved by the four earlier layouts; 60 arrivals under a timed kill; a save that fails
for size; closed standard streams; odd command lines; changing the weekly closed days; over 80 pairs
of names; and 4,235 letters against their other case or encoding. Nothing was lost, and nothing
panicked. With ten years on record, `tidy` took 18 s to shelve 600 parcels. After a `close --long` up
to the year 9999, `tomorrow` took 67 s.

### Bugs, worst first
Each starts in an empty folder.

**5. Closing a weekday from now on rewrites what `tomorrow` has learned.**

    parcels shelf A --room 20 --largest small
    parcels courier swift --days 7
    parcels van swift --at 20:00
    for i in $(seq 19); do parcels --on 2027-01-02 arrive swift O$i small "Ann Lee"; done
    parcels --on 2027-01-03 collect $(seq -f O%g 19)    # a Sunday, when the shop was open
    for i in $(seq 20); do parcels --on 2027-01-07 arrive swift N$i small "Bo Hardy"; done
    parcels --on 2027-01-07 tomorrow                    # accept 18 on Friday
    parcels --on 2027-01-07 closed-weekly sun
    parcels --on 2027-01-07 tomorrow

- Right: still 18. It learns from each open day of the last eight weeks, and that Sunday was open.
  NOTES.md counts a newly closed weekday backward only for parcels in the shop. These 19 had left,
  and the other 20 came after that Sunday.
- Seen: "accept 0" and "There's no history yet". `reopen 2027-01-03` is refused.
- It can also accept too many. Collect the 19 on Monday 4 Jan instead, and the change takes Friday's
  number from 0 to 18, though no parcel ever left on its first open day.
- The example is extreme. With collections spread over the week, only that weekday's are dropped.

**6. One name in two Unicode encodings is two customers, and `find` misses it.** The two look the same
on the screen. It takes pasted text, or a keyboard that sends a letter and its mark separately.

    parcels shelf A --room 5
    parcels courier swift --days 7
    parcels arrive swift P1 small "$(printf 'ヤマタ\u3099')"    # in bash; shows as ヤマダ
    parcels find ヤマダ
    parcels arrive swift P2 small ヤマダ
    parcels collect P2

- Right: `find` shows P1, and `collect` says that the customer also has it. NOTES.md counts the same
  name as one customer, and José works in both encodings.
- Seen: "Nothing matches ヤマダ", with no similar names, and no mention of P1 after that. Korean names
  do the same, and `find` also missed a Hindi name with ज़.

**7. Moving Jr across a comma makes two customers, if a door number comes before it.** With two shelves,
enter P1 for "Smith 14, John Jr" and P2 for "Smith 14, Jr, John", and collect P1.

- Right: one shelf, and `collect` mentions P2. README.md lets Jr be on either side of a comma, and
  NOTES.md says "wherever that puts a door number". Without the 14, such names are one customer.
- Seen: P1 on A and P2 on B, and no mention of P2. It's like bug 2, but neither name starts with a number.

### More gaps, for the owner to decide
Each was tried, and could hurt.
- **A late arrival can lose a day after a weekday is opened,** if it's dated before the first on
  record. Close Sundays, enter an arrival on 4 Jan 2027, open all week, and enter one on 2 Jan with 7
  open days. It gets until 9 Jan, not the 10th, since the closed Sunday counts. NOTES.md names this
  limit, but it's against rule 5.
- **A street after the door number makes strangers look alike, which hides real lookalikes.** "Jo Smyth
  3 Mill St" went beside "Ann Smith 14 High St", with a warning, though the other shelf had only
  "Bo Hardy 9 Park St".
- **A comma in an address is read as "Surname, First".** "Ann Lee, Flat 2, Mill House" and "Ann Lee
  Flat 2, Mill House" are two customers, so `collect` doesn't mention the other parcel.
- **A surname's spacing counts only if the first names match too.** "E DeSouza" went beside "Eve De
  Souza" with no warning, while another shelf was empty. So did "Ian MacDonald" and "Ann Mac Donald".
- **Lookalikes in overflow get no warning** from `arrive` or `correct`. Only `labels` marks them.
- **One full shelf for large parcels can stop all deliveries.** With no other history, 100 empty small
  spaces and one large parcel filling the floor, `tomorrow` says "accept 0", and then that there's room
  for 100 small ones.
- **`hand-over` takes the pile as it is then, not as it was printed.** Entered the morning after the
  van without `--on`, it records parcels that fell due overnight as returned, though they're still here.
- **A van that calls after closing uses up a day** if its courier counts the day of arrival. With
  `--days 1`, the parcel is due back before the shop has opened.
- **Spaces and unseen characters count in a code.** "SW 1001 GB" and SW1001GB can both be in the shop,
  and `collect SW1001` doesn't take one that was pasted with a zero-width space.
- **A shop that opens only at weekends can't take a `working` courier's parcels,** and is told only
  "that would need a day after the year 9999".
