# Notes

## Open questions
None.

## Rules that must always hold
1. No parcel is lost: every parcel received is on exactly one shelf, in overflow, collected or
   returned.
2. No shelf is given more than it holds, or a parcel that's too big for it.
3. A parcel never goes on a return list, or back to its van, before its last day has ended, even if
   its courier recalls it or is being removed, or its customer refuses it.
4. A last day that was promised is never brought forward.
5. A customer gets the courier's whole holding period, and it ends on a day when the shop is open.
6. When the program chooses a place, a parcel isn't sent to overflow while a shelf has room for it, or
   put beside a lookalike name while a shelf without one has room.
7. An entry is saved whole or not at all, even if the power fails or two are made at once.
8. An existing shelf or courier gets the settings that are named, and keeps the others.
9. Without `--long`, `closed-weekly` never adds more than 31 days to a promise.
10. `put-back` never takes a parcel when another with its code left on a later day.
11. `tomorrow` never gives a van more parcels, in the sizes shown, than the shelves are expected to
    have room for when it calls.
12. `tomorrow` never counts on a return before the parcel's last day has ended and its own van has
    called.
13. No parcel in the shop belongs to a courier that isn't on the list, and removing a courier changes
    no other courier's parcels, terms or timetable.
14. `tomorrow` shelves overflow where `tidy` would, before it gives a van any room.
15. Changing the weekly closed days never changes which past days on record `tomorrow` counts as open.

## Other rules
These are the ones that neither SPEC.md nor README.md gives.

**Entries**
- Codes, shelves and couriers ignore case and print in capitals. No shelf may be called overflow.
- Today is the machine's local date, and `--on` can't be later than that. Times are HH:MM, from 00:00
  to 23:59, so 8:00 is refused.
- Arrivals, collections and returns can be entered on any day, even if it's closed or no van calls. A
  parcel can be collected after its last day, until it's handed to the van.
- A code can be used again once its parcel has left.
- A command that names several parcels is refused as a whole if one of them is wrong. A code that's
  named again counts once, where it's first named.

**Shelves**
- A shelf has 1 to 10,000 spaces. It can't be shrunk or removed from under its parcels.
- Among equally good shelves, a parcel takes the smallest kind that fits. It takes the emptiest of
  those if they're meant for its size, and the fullest if they're meant for bigger parcels.
- Overflow has no limit. Parcels leave it for a shelf only by `tidy`, in the order they were entered,
  or by `move`, which puts a parcel anywhere that it fits.
- A parcel that goes beside a lookalike gets a warning, and so does one whose name is corrected to look
  like another on its shelf.

**Names**
- Names are one customer if they differ only in case, accents, apostrophes, characters that can't be
  seen or "Surname, First" order. Other punctuation counts as a space, so Mary-Jane is Mary Jane.
- Other names look alike if their surnames are one slip apart (a letter changed, added, dropped or
  swapped), if one's surname is a word of the other, or if they differ only in spacing, as MaryJane
  does. Two different initials aren't a slip.
- The surname is the last word, or the last before a door number, its Flat or Apt, or Jr, Sr or Ltd.
  If that word is an initial, as in "Smith J", the word before it is compared too. So Flat is the
  surname in "Tom Flat Jr", but not in "Tom Flat 2" or "Flat, Tom 2". The initials JR and SR are taken
  for Jr and Sr, so "Smith, JR" only looks like "JR Smith".
- A label lists a customer's parcels together, sorted by the name on the one entered first.
- Each word given to `find` matches inside a word of the name, or from the start of one on into the
  next ones, so `desou` finds Eve De Souza and `esouza` doesn't. "Surname, First" is turned round first.
  A parcel that has left is shown for 30 days, and after that only by its whole code.

**Holding periods and closed days**
- Correcting a parcel to another courier gives it that courier's present terms, counted from its
  arrival, even if they run past an `--until` in the same correction.
- A closure extends the promises that it affects. It can be entered after the day, and may then take a
  parcel off a return pile. A weekday that's newly closed counts for the whole holding period of each
  parcel in the shop, past days included.
- A weekday that's newly opened is open from tomorrow. `reopen` cancels the closure of any of its past
  dates on which the shop was really open.
- For `tomorrow`, `reopen` undoes a `close` of a past date that had stayed open when its weekday was
  closed. A date that was already closed when its weekday was stays closed for as long as the weekday
  is, and so do a closed weekday's past dates in a file from before dates were kept open. The day that's
  planned goes by the weekly days as they are now, even with `--on`.

**Vans and couriers**
- `no-van` takes any date, even a past one or one on which the van isn't due. Its `--undo` never adds
  a call that the usual timetable doesn't have. `status` lists canceled calls from today on.
- A van's next call is `never` if the shop is closed every week on all its days, or on each one up to
  the year 9999.
- `remove-courier` hands over the pile whatever the van's timetable says. A refusal names the parcel
  that can be collected for longest, and meanwhile `tomorrow` still saves the courier a share. While
  it's off the list, `put-back` doesn't take an earlier parcel with the same code in place of its own.

**The plan for tomorrow**
- Vans that tie come in the order that their couriers were added. Before each delivers, its own parcels
  that are due back go, then the expected collections, and then overflow takes its room. What's been
  shelved stays put for the rest of the day.
- Overflow is shelved by the names of the parcels now here that are expected still to be on each shelf.
  What the vans bring is shelved by size alone.
- It learns from the last eight weeks how likely a parcel is to leave on each open day of its stay.
  For each size, it adds up the chances of those now here and not due back, multiplies by the fraction
  of the opening hours that has passed, rounds down, and expects that many of the likeliest to be gone.
  The sum is exact, so a whole number is never rounded down. Of those that are equally likely, the one
  entered first goes first.
- A van that's timed outside the opening hours still calls. Before opening, no collections are counted
  on, and after closing, the whole day's are.
- It first counts how many parcels would fit if all came at the last call, with overflow tidied just
  once, then. Each van in turn gets what's left of that count, times its share, divided by its own and
  later vans' shares, rounded up. It stops sooner at the first parcel that wouldn't fit when it calls.
- Sizes follow the recent mix, leaving out those that no shelf takes, and each van goes on where the
  last stopped. The day's number is the sum of the vans', which can be less than that first count.
- "Gone" counts from the start of that day, and includes parcels in overflow. Vans that don't call come
  after the others, in courier order, with their next call after that day. Then comes the spare small
  room that's left after the last van, unless none calls.
