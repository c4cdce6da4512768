# Parcels Behind the Counter

`parcels` remembers where every parcel sits in a corner shop. It picks a shelf for each arrival,
counts each courier's holding period, and prints shelf labels, the return pile for each van and how
many parcels to accept from each tomorrow.

Build it with `stet release -o out/parcels`, and put the folder out/ on your PATH.

## Setting up
A shelf's room is counted in small parcels. A medium one takes 2 spaces, and a large one 4.

    parcels shelf A --room 10 --largest small
    parcels shelf B --room 12 --largest medium
    parcels shelf floor --room 16
    parcels courier swift --days 7
    parcels courier kite --days 5 --counting working
    parcels courier owl --days 10 --counting open --count-arrival-day
    parcels closed-weekly sun
    parcels close 2027-12-25 2027-12-26

A courier counts `calendar` days, the days when the shop is `open`, or `working` days, which are open
days from Monday to Friday. A period that would end on a closed day runs to the next open one.

A new shelf takes parcels up to large, and a new courier counts calendar days after arrival, unless
you say otherwise. To change one, give its `--room` or `--days`, and any other option that should
change. The rest keep their values, and `--no-count-arrival-day` undoes `--count-arrival-day`.
`closed-weekly` replaces the whole list, so with no days the shop is open all week. It doesn't change
which past days `tomorrow` learns from, so if you really were closed on one, enter that with `close`.

A promise can't be taken back. So add `--long` to give a courier more than 31 days, or for a
`closed-weekly` that puts off any parcel's last day by more than 31 days.

Say when you're open, and when each van calls:

    parcels hours 10:00 18:00                         # 08:00 to 20:00 until you do
    parcels van kite mon wed fri --at 16:00 --share 2 # every day at 08:00, share 1, until you do
    parcels no-van owl 2027-03-17                     # cancels one call, and --undo restores it

A van's share, from 1 to 100, is its part of your room beside the other vans that call that day. Days
that you give replace the list, and whatever you leave out keeps its value. No van calls on a closed
day. None of this changes a last day or a pile, and `status` shows all of it.

To stop working with a courier, or to drop a name that you mistyped:

    parcels remove-courier owl                        # its van's last visit, which takes its parcels

That's refused while a customer can still collect one of its parcels, and says until when. Wait until
they're collected or due back, or for a mistyped name, `correct` them to the right `--courier` first.
Its past parcels stay on record, but can't be put back until you add it again. It's then a new courier,
last in order, with the usual defaults.

The shop is kept in parcels.json in the current folder, or wherever `--file` or PARCELS_FILE says.

## Every day

    parcels arrive swift SW1001 small "Ann Smith"   # picks a shelf, and prints the parcel's label
    parcels arrive kite KT2002 small "Jo Smyth"     # a lookalike name, so it gets another shelf
    parcels find smith                              # by part of a name or a code
    parcels collect SW1001
    parcels returns                                 # the pile for each van
    parcels hand-over kite                          # the van took all of today's pile
    parcels tidy                                    # says what to move from overflow to a shelf
    parcels labels                                  # a label for each shelf, with what's on it
    parcels tomorrow                                # best run after closing

`tomorrow` plays the next open day through, and gives each van its own number. A van can only use the
room that there is when it calls, after its own and earlier vans' returns and the collections that
are expected by then. If a van doesn't call today, `returns` says when it next does.

    Wed 18 Mar 2026: accept 9 parcels.
    08:00 SWIFT: accept 5 (about 4 small, 1 medium, 0 large). Gone by then: 1 returned, 0 collected.
    16:00 KITE: accept 4 (about 3 small, 0 medium, 1 large). Gone by then: 3 returned, 2 collected.
    OWL next calls: Thu 19 Mar 2026.

If a van takes only part of its pile, name those parcels' codes after the courier. There and in
`collect`, a code that's scanned twice counts once. To catch up on an earlier day's entries, add `--on`
and that date. An arrival that's more than 31 days before the latest one on record, counting parcels
that have left, also needs `--long`. With no parcels on record, nothing is checked. An arrival can't be
canceled. To mend other mistakes:

    parcels put-back SW1001                         # it wasn't collected or returned after all
    parcels correct SW1001 --size medium            # or --name, --code, --courier, --until
    parcels move SW1001 floor                       # or to overflow

If a code was used more than once, `put-back` takes the parcel that was collected or returned on the
latest day. The time of day isn't kept, so in a tie it takes the one whose arrival was entered last,
which may not be the one that left last.

To tell two customers with one name apart, add a door number, as in "Ann Lee 14". Jr, Sr and Ltd count
as door numbers, and so do Flat and Apt when a door number follows. These are never a surname, and
may be on either side of a comma. The list stops there: Junior, Inc, Unit or the Flat in "Flat B" can
still be taken for a surname.

A door number, such as 14, 14a or B14, with any Flat or Apt before it, may stand before the name or
after it, with or without a comma. So "14 Ann Lee", "14 Lee, Ann" and "Ann Lee 14" are one customer.
Jr, Sr or Ltd may stand before or after the number. The limits of this rule are:
- The number has to match, and so does its Flat or Apt. "Flat 2", "Apt 2", "2" and no number at all are
  four customers. Two numbers have to come in the same order.
- With no number, Jr, Sr or Ltd needs a comma to stand before the name, so "JR Smith" isn't "Smith Jr".
- Only the number moves, and not a street or a letter that's set apart from it. "9 High St, Bo Hardy"
  is "Bo Hardy 9 High St", but "9 High St Bo Hardy" needs the comma, and "14-A Ann Lee" isn't
  "Ann Lee 14-A".
- A street can't be told from a surname, so "14 Lee, Ann" might also be someone called Ann at 14 Lee.
  Written that way, she looks like any other Ann as well, and may be kept apart from them.
- "14, Lee, Ann" may or may not be turned round, so it's taken for both "Ann Lee 14" and "Lee Ann 14".

`parcels --help` lists every command. The exit code is 1 for an entry that's refused, which changes
nothing, 2 for a wrong command line or a file that can't be used, and 3 if the output was lost.

## What's proved
The proofs are about the record, from when the file has been read until it's written again. They
assume that the file hasn't been edited by hand. With `--on`, "today" means that day.

**Shelves and couriers**
- `shelf` and `courier` save the settings that are named. An existing one keeps its other settings,
  and no other shelf or courier changes.
- `courier` is refused just when `--days` is over 31 and there's no `--long`.
- No command leaves a parcel in the shop whose courier isn't on the list.
- `remove-courier` is refused just for an unknown courier, or one with a parcel in the shop whose last
  day hasn't ended. Otherwise all its parcels in the shop are returned that day, and its terms,
  timetable and canceled calls are gone. No other parcel changes, nor another courier's terms or
  timetable.

**Where parcels are**
- Every parcel in the record is in exactly one place: on a shelf that exists, in overflow, collected
  or returned. No command drops a parcel from the record, or leaves two in the shop with one code.
- No shelf has more than it holds, or a parcel that's too big for it.
- A parcel that arrives, is put back, or is corrected to a size that doesn't fit on its shelf goes in
  overflow only if no shelf has room. It goes beside a lookalike only if every shelf with room has
  one. It joins its customer's other parcels if one of their shelves has room and no lookalike.
- `tidy` chooses shelves in the same way, and moves only parcels that are in overflow and not due
  back. Any of those that it leaves behind fits on no shelf.
- `arrive`, `collect`, `move`, `correct`, `put-back` and a `hand-over` of named parcels change no other
  parcel. A corrected parcel stays where it is as long as it fits.
- `collect` is refused just for a code that isn't in the shop, or whose parcel hadn't come by that day.
  Naming a code again is never a reason.
- `put-back` takes the parcel with that code that left on the latest day, and in a tie, the one whose
  arrival was entered last.

**Holding periods**
- After every command, each parcel in the shop has every day that its terms give, and its last day is
  one on which the shop is open. No command brings a last day forward.
- An arrival, a put-back or a change to the closed days holds a parcel no longer than that requires.
- Without `--long`, neither a correction nor `closed-weekly` adds more than 31 days to a last day.
- Without `--long`, no arrival is dated more than 31 days before another that's already on record.
- A parcel gets the terms that its courier has when you enter it, even if `--on` dates it before they
  changed. It keeps them unless its courier is corrected.
- `close`, `reopen` and `closed-weekly` change just the days that they name. A day that was closed,
  from a parcel's arrival up to today, stays closed when the weekly closed days change.

**Returns**
- The pile worked out for a van has just that courier's parcels that are still in the shop after
  their last day, and each of them once. Handing over the whole pile takes exactly those, and is
  refused only for an unknown courier. Handing over named parcels is refused just for that, or for a
  code that isn't on the pile.
- No parcel is recorded as returned on or before its last day. The day that's used for a pile or a
  hand-over is never later than the date read from the machine.

**Vans and the plan for tomorrow**
- `van` saves the settings that are named and keeps the others, and `no-van` changes just one day's
  call. Neither changes another van, and each is refused just for an unknown courier. `courier`
  changes no timetable.
- `hours` saves the hours, and is refused just when closing isn't after opening.
- `van`, `no-van` and `hours` change no parcel, so they change no last day or pile.
- A van's next call is the first later day that's open, is one of its days and isn't canceled. It's
  `never` only if there's no such day.
- The plan has every van that calls on its day, in order of time, and none whose timetable rules that
  day out.
- There's a way to shelve all that each van is given, beside what's expected to be on the shelves when
  it calls, with no shelf overfull or given a parcel that's too big. `arrive` may choose other
  shelves, since it also goes by names, and by the order in which parcels are entered. So a parcel that
  the plan accepts can still end up in overflow.
- The plan gives a van no room while a parcel that it expects in overflow, and that isn't due back,
  fits on a shelf. Its way of choosing a shelf for a name follows the rules above for lookalikes and for
  a customer's other parcels. That each parcel ends up just where `tidy` would put it is only tested.
- `closed-weekly` changes no day, from a parcel's arrival up to today, between open and closed for what
  `tomorrow` learns and how long a parcel has waited. `close` closes just the days that it names for
  those too, and `reopen` opens no others.
- The plan counts on a return only if the parcel's last day has ended, and only from its own van's
  call on. A parcel that's due back is never counted as collected.

## What's only tested
- Which names count as the same or alike, and which ones `find` matches.
- That a valid entry is accepted, apart from `courier`, `remove-courier`, `van`, `no-van`, `hours`,
  `tidy`, `collect` and `hand-over`.
- That `status`, `returns` and `tomorrow` leave out a removed courier, and the order of the couriers
  after one is removed or added again.
- The defaults for a new shelf, courier or van and for the hours, and that `remove-shelf` removes the
  shelf.
- Choosing by size among equally good shelves, the order in which `tidy` works, and learning how
  quickly shelves empty.
- The rest of the plan for tomorrow, which is an estimate: which day it's for, that each van is in it
  only once, the order of vans that tie, which collections are expected by each call and the exact
  sum behind them, the shares and the mix of sizes, and that a van isn't given fewer parcels than it
  should be.
- Reading the machine's date and the command line, and all that's printed, including the text of
  labels, warnings and return lists.
- Reading and saving the file, under simulated kills, power cuts, disk failures and two entries at
  once, and that a refused entry saves nothing.

One test makes random entries, and compares the record, the shelf labels and the return lists with a
plain diary after each. Another makes random shops, and compares what `tomorrow` prints with playing
the day through on a copy, by handing over, collecting, tidying and shelving. Its shops have
lookalikes, and customers with several parcels. A third changes the weekly closed days at random, and
compares what's learned with a shop that's closed by date on the days when the first really was.

## What's checked when the file is read
In case it was edited by hand, the file is refused if it has an overfull shelf, a parcel on a shelf
that's missing or too small, an early return, or two parcels in the shop with one code. So
is one with a time, a share or opening hours that the commands would refuse.

Last days aren't counted again then. So if a last day, a parcel's terms or the closed days are edited
by hand, a customer may get less than the whole period. Nor is a parcel's courier checked, and one
whose courier was deleted by hand is on no return pile.

With ten years of 50 parcels a day on record, a command takes about half a second. With full
shelves and 150 parcels in overflow as well, `collect`, `hand-over` and `tidy` take a few seconds.
