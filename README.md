# Parcels Behind the Counter

`parcels` is a command for a corner shop that holds parcels for couriers in very little space. You
enter arrivals, collections and closed days, and it remembers where every parcel sits. It picks a
shelf for each arrival, keeping one customer's parcels together and lookalike names apart, and counts
each courier's holding period. It prints shelf labels, the return pile for each van, and a plan that
says how many parcels to accept from each van tomorrow.

Build it with `stet release -o out/parcels`, and put the folder out/ on your PATH.

## An example
Type the lines that start with `$` in an empty folder. First, set up the shelves and the couriers.

    $ parcels shelf A --room 4 --largest small
    Shelf A has 4 spaces, for parcels up to small.
    $ parcels shelf B --room 8
    Shelf B has 8 spaces, for parcels up to large.
    $ parcels courier swift --days 7
    SWIFT parcels are held for 7 calendar days after arrival.
    $ parcels courier kite --days 3 --counting working
    KITE parcels are held for 3 working days after arrival.
    $ parcels van kite mon wed fri --at 16:00
    KITE calls mon, wed, fri at 16:00, share 1.
    $ parcels closed-weekly sun
    Closed every sun.

Enter each parcel as it comes, and stick on the label that's printed. Smyth looks like Smith, so the
second one gets another shelf. `--on` gives an entry an earlier date, and you'd usually leave it out.

    $ parcels --on 2026-03-02 arrive swift SW1001 small "Ann Smith"
    +---------------------------+
    | SHELF A                   |
    +---------------------------+
    | Ann Smith                 |
    | SW1001, SWIFT, small      |
    | Collect by Mon 9 Mar 2026 |
    +---------------------------+
    $ parcels --on 2026-03-02 arrive kite KT2002 small "Jo Smyth"
    +---------------------------+
    | SHELF B                   |
    +---------------------------+
    | Jo Smyth                  |
    | KT2002, KITE, small       |
    | Collect by Thu 5 Mar 2026 |
    +---------------------------+
    $ parcels --on 2026-03-03 collect SW1001
    Ann Smith collected SW1001 from shelf A.

Nobody comes for the other parcel. On Thursday evening, the plan for Friday counts on its going back.
On Friday it's on KITE's return pile, and you record that the van took it.

    $ parcels --on 2026-03-05 tomorrow
    Fri 6 Mar 2026: accept 7 parcels.
    08:00 SWIFT: accept 4 (about 2 small, 1 medium, 1 large). Gone by then: 0 returned, 0 collected.
    16:00 KITE: accept 3 (about 3 small, 0 medium, 0 large). Gone by then: 1 returned, 0 collected.
    After those, there's room for 1 more if they're small.
    Lately 33% of the parcels here leave each open day, going by 1 that left.
    $ parcels --on 2026-03-06 returns
    SWIFT van, Fri 6 Mar 2026: 0 parcels to return

    KITE van, Fri 6 Mar 2026: 1 parcel to return
    [ ] shelf B  KT2002  Jo Smyth  small  last day Thu 5 Mar 2026
    $ parcels --on 2026-03-06 hand-over kite
    KITE van, Fri 6 Mar 2026: 1 parcel handed over
    [x] shelf B  KT2002  Jo Smyth  small  last day Thu 5 Mar 2026

## Setting up
The shop is kept in parcels.json in the current folder, or wherever `--file` or PARCELS_FILE says.
`parcels status` shows how it's set up, and `parcels --help` lists every command.

**Shelves.** A shelf's `--room` is counted in small parcels. A medium one takes 2 spaces, and a large
one 4. A new shelf takes parcels up to large, unless you give `--largest`. A parcel that fits on no
shelf goes in overflow.

**Couriers.** A courier holds a parcel for so many `--days`. With `--counting`, those are `calendar`
days, the days when the shop is `open`, or `working` days, which are open days from Monday to Friday.
A period that would end on a closed day runs to the next open one. A new courier counts calendar days
after arrival. `--count-arrival-day` makes that day the first, and `--no-count-arrival-day` undoes it.

To change a shelf or a courier, give its `--room` or `--days`, and any other option that should change.
The rest keep their values.

**Closed days.** `close` enters one closed date, or a first and a last, and `reopen` cancels them.
`closed-weekly` replaces the whole list of weekly closed days, so with no days the shop is open all
week. It doesn't change which past days `tomorrow` learns from, so if you really were closed on one,
enter that with `close`.

**Hours and vans.** The shop is open from 08:00 to 20:00 until you set its `hours`. A courier's van
calls every day at 08:00, with a share of 1, until you give `van` its days, `--at` or `--share`. Days
that you give replace the list, and whatever you leave out keeps its value. A van's share, from 1 to
100, is its part of your room beside the other vans that call that day. `no-van` cancels one day's
call, and `--undo` restores it. No van calls on a closed day. None of this changes a last day or a pile.

**Removing a courier.** `remove-courier` records its van's last visit, which takes its parcels, and
drops it from the list. That's refused while a customer can still collect one of its parcels, and says
until when. Wait until they're collected or due back, or for a mistyped name, `correct` them to the
right `--courier` first. Its past parcels stay on record, but can't be put back until you add it
again. It's then a new courier, last in order, with the usual defaults.

## Every day

| Command | What it does |
|-|-|
| `arrive COURIER CODE SIZE NAME` | It picks a shelf for a parcel, and prints the parcel's label. |
| `find TEXT` | It says where parcels are, by part of a name or a code. |
| `collect CODE...` | It records that a customer took these parcels, and mentions any others of theirs. |
| `returns` | It prints the pile for each van, and the next call of one that doesn't come today. |
| `hand-over COURIER` | It records that the van took its whole pile, or just the codes that you add. |
| `tidy` | It says what to move from overflow to a shelf, and records the moves. |
| `labels` | It prints a label for each shelf, with what's on it. |
| `tomorrow` | It prints the plan for the next open day, and is best run after closing. |
| `move CODE SHELF` | It puts a parcel on a shelf of your choice, or in `overflow`. |
| `correct CODE` | It mends a parcel's `--size`, `--name`, `--code` or `--courier`, or holds it `--until` a later day. |
| `put-back CODE` | It undoes a collection or a return that was entered by mistake. |

`tomorrow` plays the next open day through, and gives each van its own number. A van can only use the
room that there is when it calls, after its own and earlier vans' returns and the collections that
are expected by then.

To tell two customers with one name apart, add a door number, such as 14, 14a or B14. It may stand
before the name or after it, so "14 Ann Lee", "14 Lee, Ann" and "Ann Lee 14" are one customer. Jr, Sr
and Ltd tell customers apart too, and so does a Flat or Apt that a door number follows.

Neither a promise nor an arrival can be taken back, so these entries need `--long` to confirm them:
- a `courier` whose `--days` is over 31, even if it already has that many
- a `close` of more than 31 days
- a `closed-weekly` or a `correct` that puts off a parcel's last day by more than 31 days
- an `arrive` that's dated more than 31 days before the latest one on record, here or gone

The exit code is 1 for an entry that's refused, which changes nothing, 2 for a wrong command line or a
file that can't be used, and 3 if the output was lost.

## Limits
**Names**
- Two people with the same name count as one customer.
- A door number has to match, and so does its Flat or Apt. "Flat 2", "Apt 2", "2" and no number at all
  are four customers. Two numbers have to come in the same order.
- Jr, Sr or Ltd may stand on either side of a door number or a comma. With no number, it needs a comma
  to stand before the name, so "JR Smith" isn't "Smith Jr".
- Other endings, such as Junior, III, Inc, Unit, the No in "No 14" or the Flat in "Flat B", are taken
  for a surname and can hide a lookalike. "Jo Smyth" may go beside "John Smith Junior" with no warning.
- Only the number moves, and not a street or a letter that's set apart from it. "9 High St, Bo Hardy"
  is "Bo Hardy 9 High St", but "9 High St Bo Hardy" needs the comma, and "14-A Ann Lee" isn't
  "Ann Lee 14-A".
- A street can't be told from a surname. So "Bo Hardy 9 Park St" looks like "Jo Smyth 3 Mill St", and
  in avoiding him she may be put beside a real lookalike, with a warning. "14 Lee, Ann" might be
  someone called Ann at 14 Lee, so she looks like any other Ann, and may be kept apart from them.
- A comma in an address can be read as "Surname, First", so "Ann Lee 14, Mill House" and
  "Ann Lee 14 Mill House" are two customers. "14, Lee, Ann" may or may not be turned round, so it's
  taken for both "Ann Lee 14" and "Lee Ann 14".
- Surnames that differ in spacing may look alike only if the first names match too. "E DeSouza" can go
  beside "Eve De Souza" with no warning, and so can "Ian MacDonald" beside "Ann Mac Donald".
- Some names, such as ヤマダ and Korean or Hindi ones, can be encoded in two ways that look the same on
  the screen. Those are two customers, and `find` misses the other one. Accents, as in José, are safe.
- `arrive` and `correct` give no warning of a lookalike in overflow. Only `labels` marks those.

**Entries**
- An arrival can't be canceled, and its date can't be corrected. With no parcels on record, an early
  date isn't questioned. A parcel that was entered twice can only be cleared by `collect`.
- Spaces and characters that can't be seen count in a code, so "SW 1001" and SW1001 are two parcels.
- If two parcels with one code left on the same day, `put-back` takes the one whose arrival was entered
  last. The time of day isn't kept, so that may not be the one that left last.
- `hand-over` takes the pile as it is then, and not as it was printed. If you enter it the morning after
  the van, add `--on`, or it also takes the parcels that fell due overnight.

**Holding periods**
- Some slips make a long promise without `--long`. `closed-weekly` only looks at the parcels that are in
  the shop, so a wrong list can hold the next arrival or put-back for weeks. `reopen` doesn't take back
  the days that a wrong `close` has added.
- A late entry gets its courier's present terms. If those were cut since it came, it's due back sooner.
- When a weekday is opened, its past dates stay closed only as far back as the first arrival on record.
  A late entry that's dated before that counts the earlier ones as open, so its customer can lose a day.
- If a courier counts the day of arrival, that day is used up even when its van calls after closing.
- A shop that opens only at weekends can't take a parcel whose courier counts `working` days, and is
  told only "that would need a day after the year 9999".

**The plan**
- A van's parcels may fit only in the plan's order, which isn't printed. `arrive` goes by the order of
  entry and by names, so a parcel that the plan accepts can still end up in overflow.
- The plan stops at the first parcel of the usual mix that wouldn't fit. So if the only shelf for large
  parcels is full, it can say to accept none, and then that there's room for many small ones.

**The file and speed**
- A file that's edited by hand is refused if it has an overfull shelf, a parcel on a shelf that's
  missing or too small, an early return, two parcels in the shop with one code, or a time, a share or
  opening hours that the commands would refuse. The rest is trusted. So after an edit to a last day, a
  parcel's terms or the closed days, a customer may get less than the whole period, and a parcel whose
  courier was deleted is on no return pile.
- With ten years of 50 parcels a day on record, most commands take about half a second. With full
  shelves and 150 parcels in overflow as well, `collect` and `hand-over` take a few seconds. `tidy` is
  the slowest, and has taken about 17 seconds to shelve 150 parcels on 40 shelves.

## What's proved
Stet's prover shows that these hold for every input, which a test can't. The proofs are about the
record, from when the file has been read until it's written again. They assume that the file hasn't
been edited by hand. With `--on`, "today" means that day.

**Shelves and couriers**
- `shelf` and `courier` save the settings that are named. An existing one keeps its other settings,
  and no other shelf or courier changes.
- `courier` is refused just when `--days` is over 31 and there's no `--long`.
- No command leaves a parcel in the shop whose courier isn't on the list.
- `remove-courier` is refused just for an unknown courier, or one with a parcel in the shop whose last
  day hasn't ended. Otherwise all its parcels in the shop are returned that day, and its terms,
  timetable and canceled calls are gone. No other parcel changes, nor another courier's terms or
  timetable.

**Where parcels are**
- Every parcel in the record is in exactly one place: on a shelf that exists, in overflow, collected
  or returned. No command drops a parcel from the record, or leaves two in the shop with one code.
- No shelf has more than it holds, or a parcel that's too big for it.
- A parcel that arrives, is put back, or is corrected to a size that doesn't fit on its shelf goes in
  overflow only if no shelf has room. It goes beside a lookalike only if every shelf with room has
  one. It joins its customer's other parcels if one of their shelves has room and no lookalike.
- `tidy` chooses shelves in the same way, and moves only parcels that are in overflow and not due
  back. Any of those that it leaves behind fits on no shelf.
- `arrive`, `collect`, `move`, `correct`, `put-back` and a `hand-over` of named parcels change no other
  parcel. A corrected parcel stays where it is as long as it fits.
- `collect` is refused just for a code that isn't in the shop, or whose parcel hadn't come by that day.
  Naming a code again is never a reason.
- `put-back` takes the parcel with that code that left on the latest day, and in a tie, the one whose
  arrival was entered last.

**Holding periods**
- After every command, each parcel in the shop has every day that its terms give, and its last day is
  one on which the shop is open. No command brings a last day forward.
- An arrival, a put-back or a change to the closed days holds a parcel no longer than that requires.
- Without `--long`, neither a correction nor `closed-weekly` adds more than 31 days to a last day.
- Without `--long`, no arrival is dated more than 31 days before another that's already on record.
- A parcel gets the terms that its courier has when you enter it, even if `--on` dates it before they
  changed. It keeps them unless its courier is corrected.
- `close`, `reopen` and `closed-weekly` change just the days that they name. A day that was closed,
  from a parcel's arrival up to today, stays closed when the weekly closed days change.

**Returns**
- The pile worked out for a van has just that courier's parcels that are still in the shop after
  their last day, and each of them once. Handing over the whole pile takes exactly those, and is
  refused only for an unknown courier. Handing over named parcels is refused just for that, or for a
  code that isn't on the pile.
- No parcel is recorded as returned on or before its last day. The day that's used for a pile or a
  hand-over is never later than the date read from the machine.

**Vans and the plan for tomorrow**
- `van` saves the settings that are named and keeps the others, and `no-van` changes just one day's
  call. Neither changes another van, and each is refused just for an unknown courier. `courier`
  changes no timetable.
- `hours` saves the hours, and is refused just when closing isn't after opening.
- `van`, `no-van` and `hours` change no parcel, so they change no last day or pile.
- A van's next call is the first later day that's open, is one of its days and isn't canceled. It's
  `never` only if there's no such day.
- The plan has every van that calls on its day, in order of time, and none whose timetable rules that
  day out.
- There's a way to shelve all that each van is given, beside what's expected to be on the shelves when
  it calls, with no shelf overfull or given a parcel that's too big. `arrive` may choose other
  shelves, as the limits above say.
- The plan gives a van no room while a parcel that it expects in overflow, and that isn't due back,
  fits on a shelf. Its way of choosing a shelf for a name follows the rules above for lookalikes and for
  a customer's other parcels. That each parcel ends up just where `tidy` would put it is only tested.
- `closed-weekly` changes no day, from a parcel's arrival up to today, between open and closed for what
  `tomorrow` learns and how long a parcel has waited. `close` closes just the days that it names for
  those too, and `reopen` opens no others.
- The plan counts on a return only if the parcel's last day has ended, and only from its own van's
  call on. A parcel that's due back is never counted as collected.

## What's only tested
These are tried on examples or on random entries, but aren't proved:
- Which names count as the same or alike, and which ones `find` matches.
- That a valid entry is accepted, apart from `courier`, `remove-courier`, `van`, `no-van`, `hours`,
  `tidy`, `collect` and `hand-over`.
- That `status`, `returns` and `tomorrow` leave out a removed courier, and the order of the couriers
  after one is removed or added again.
- The defaults for a new shelf, courier or van and for the hours, and that `remove-shelf` removes the
  shelf.
- Choosing by size among equally good shelves, the order in which `tidy` works, and learning how
  quickly shelves empty.
- The rest of the plan for tomorrow, which is an estimate: which day it's for, that each van is in it
  only once, the order of vans that tie, which collections are expected by each call and the exact
  sum behind them, the shares and the mix of sizes, and that a van isn't given fewer parcels than it
  should be.
- Reading the machine's date and the command line, and all that's printed, including the text of
  labels, warnings and return lists.
- Reading and saving the file, under simulated kills, power cuts, disk failures and two entries at
  once, and that a refused entry saves nothing.

One test makes random entries, and compares the record, the shelf labels and the return lists with a
plain diary after each. Another makes random shops, and compares what `tomorrow` prints with playing
the day through on a copy, by handing over, collecting, tidying and shelving. Its shops have
lookalikes, and customers with several parcels. A third changes the weekly closed days at random, and
compares what's learned with a shop that's closed by date on the days when the first really was.

## Working on it
`stet prove --thorough` proves the claims, and `stet test --thorough --scripts` runs the tests, which
include the example above. NOTES.md has the rules that must always hold, and the finer ones that this
page leaves out. AGENTS.md says where things are in the code.
