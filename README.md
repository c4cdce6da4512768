# Parcels Behind the Counter

`parcels` remembers where every parcel sits in a corner shop. It picks a shelf for each arrival,
counts each courier's holding period, and prints shelf labels, the return pile for each van and how
many parcels to accept tomorrow.

Build it with `stet release -o out/parcels`, and put the folder out/ on your PATH.

## Setting up
A shelf's room is counted in small parcels. A medium one takes 2 spaces, and a large one 4.

    parcels shelf A --room 10 --largest small
    parcels shelf B --room 12 --largest medium
    parcels shelf floor --room 16
    parcels courier swift --days 7
    parcels courier kite --days 5 --counting working
    parcels courier owl --days 10 --counting open --count-arrival-day
    parcels closed-weekly sun
    parcels close 2027-12-25 2027-12-26

A courier counts `calendar` days, the days when the shop is `open`, or `working` days, which are open
days from Monday to Friday. A period that would end on a closed day runs to the next open one.

The shop is kept in parcels.json in the current folder, or wherever `--file` or PARCELS_FILE says.

## Every day

    parcels arrive swift SW1001 small "Ann Smith"   # picks a shelf, and prints the parcel's label
    parcels arrive kite KT2002 small "Jo Smyth"     # a lookalike name, so it gets another shelf
    parcels find smith                              # by part of a name or a code
    parcels collect SW1001
    parcels returns                                 # the pile for each van
    parcels hand-over kite                          # the van took all of today's pile
    parcels tidy                                    # says what to move from overflow to a shelf
    parcels labels                                  # a label for each shelf, with what's on it
    parcels tomorrow                                # best run after closing

If a van takes only part of its pile, name those parcels' codes after the courier. To catch up on an
earlier day's entries, add `--on` and that date. To mend a mistake:

    parcels put-back SW1001                         # it wasn't collected or returned after all
    parcels correct SW1001 --size medium            # or --name, --code, --courier, --until
    parcels move SW1001 floor                       # or to overflow

`parcels --help` lists every command. The exit code is 1 for an entry that's refused, which changes
nothing, 2 for a wrong command line or a file that can't be used, and 3 if the output was lost.

## What's proved
- Every parcel in the record is in exactly one place: on a shelf that exists, in overflow, collected
  or returned. No change drops a parcel from the record.
- No shelf has more than it holds, or a parcel that's too big for it.
- The pile worked out for a van has just that courier's parcels that are still in the shop after
  their last day, and all of them. No parcel is recorded as returned on or before its last day.
- No change brings a parcel's last day forward.
- The last day promised on arrival gives the customer every day of the courier's terms, and is a day
  when the shop is open. After closed days are changed, each parcel in the shop still has an open
  last day.
- The shelf chosen for a parcel has room, and overflow is chosen only if none has. It has a lookalike
  name only if every shelf with room has one. If a shelf with room and no lookalike has the same
  customer's parcels, the parcel joins that customer's.

## What's only tested
- Which names count as the same or alike, and finding those on a shelf.
- That a holding period is no longer than it should be, and that later closures add the right days.
- Choosing by size among equally good shelves, learning how quickly shelves empty, and the advice for
  tomorrow, which is an estimate.
- Working out today's date, whether a date is closed, reading the command line and all that's
  printed, including the text of labels and return lists.
- Saving, under simulated kills, power cuts, disk failures and two entries at once.

Each time the file is read, it's checked for overfull shelves and early returns, in case it was
edited by hand. With ten years of 50 parcels a day on record, a command takes about half a second.
