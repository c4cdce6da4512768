# Notes

## Open questions
None.

## Rules that must always hold
1. No parcel is lost: every parcel received is on exactly one shelf, in overflow, collected or
   returned.
2. No shelf is given more than it holds, or a parcel that's too big for it.
3. A parcel never goes on a return list, or back to its van, before its last day has ended.
4. A last day that was promised is never brought forward.
5. A customer gets the courier's whole holding period, and it ends on a day when the shop is open.
6. A parcel isn't sent to overflow while a shelf has room for it, or put beside a lookalike name
   while a shelf without one has room.
7. An entry is saved whole or not at all, even if the power fails or two are made at once.
8. An existing shelf or courier gets the settings that are named, and keeps the others.
9. Without `--long`, `closed-weekly` never adds more than 31 days to a promise.
10. `put-back` never takes a parcel when another with its code left on a later day.
11. `tomorrow` never gives a van more parcels, in the sizes shown, than the shelves are expected to
    have room for when it calls.
12. `tomorrow` never counts on a return before the parcel's last day has ended and its own van has
    called.
13. No parcel in the shop belongs to a courier that isn't on the list.
14. Removing a courier changes no other courier's parcels, terms or timetable.
15. `tomorrow` shelves overflow where `tidy` would, before it gives a van any room.
16. Changing the weekly closed days never changes which past days on record `tomorrow` counts as open.

## Other rules
- Codes, shelves and couriers ignore case and print in capitals. No shelf may be called overflow.
- A shelf has 1 to 10,000 spaces. It can't be shrunk or removed from under its parcels.
- Rule 6 is about the places that the program chooses. `move` puts a parcel anywhere that it fits.
- Overflow has no limit. Parcels leave it for a shelf only by `tidy` or `move`. `tidy` takes them in
  the order they were entered, and skips those that are due back.
- Two parcels in the shop can't share a code, but a code can be used again once its parcel has left.
- Two people with the same name count as one customer.
- Names are one customer if they differ only in case, accents, apostrophes, characters that can't be
  seen, "Surname, First" order or where a door number stands, within README.md's limits. Other
  punctuation counts as a space, so Mary-Jane is Mary Jane, and only looks like MaryJane.
- A label lists a customer's parcels together, sorted by the name on the one entered first.
- Names look alike if their surnames are one slip apart (a letter changed, added, dropped or swapped),
  if one's surname is a word of the other, or if they differ only in spacing. Two different initials
  aren't a slip.
- The surname is the last word, or the last before a door number such as 14, 14a or B14. If that word
  is an initial, as in "Smith J", the word before it is compared too.
- Only a real number after Flat or Apt makes it a door number. So Flat is the surname in "Tom Flat Jr",
  but not in "Tom Flat 2" or "Flat, Tom 2".
- The initials JR and SR are taken for Jr and Sr, so "Smith, JR" only looks like "JR Smith".
- Lookalikes share a shelf, with a warning, when the only other place is overflow. Keeping them apart
  comes before keeping one customer's parcels together.
- Among equally good shelves, a parcel takes the smallest kind that fits. It takes the emptiest of
  those if they're meant for its size, and the fullest if they're meant for bigger parcels.
- A parcel keeps the terms that it arrived under, even if its courier's terms change. Correcting it to
  another courier gives it that courier's present terms, counted from its arrival, even if they
  run past an `--until` in the same correction.
- A corrected parcel stays where it is, even in overflow, or beside a name that it now looks like,
  which gets a warning. Only one whose new size doesn't fit on its shelf is placed afresh.
- A parcel that's put back is placed afresh.
- A closed day extends a promise that was already made, and opening the day again doesn't take that
  back, since the customer may have been told.
- A closure can be entered after the day, and may then take a parcel off a return pile. A weekday
  that's newly closed counts for the whole holding period of each parcel in the shop, past days
  included.
- For `tomorrow`, a newly closed weekday's dates that were open, from the first arrival on record up to
  today, stay open, in what it learns and in how long a parcel has waited. `close` closes one, and
  `reopen` undoes that. A date that was already closed when its weekday was stays closed for as long as
  the weekday is, even after `reopen`. The day that's planned goes by the weekly days as they are now,
  even with `--on`.
- In a file that was saved before dates were kept open, a closed weekday's past dates stay closed.
- A weekday that's newly opened is open from tomorrow. Its dates from the first arrival on record up
  to today stay closed, and `reopen` cancels any on which the shop was really open.
- Closing for more than 31 days needs `--long`. So does a correction that holds a parcel more than 31
  days longer, whether by `--until` or by another courier's terms.
- `courier` needs `--long` whenever `--days` is over 31, even if it already has that many.
- An arrival or a put-back needs no `--long` when the weekly closed days make its period very long,
  and `closed-weekly` only looks at parcels that are in the shop.
- Arrivals, collections and returns can be entered on any day, even if it's closed or no van calls.
- A parcel can't go back early, even if the courier recalls it or is being removed, or the customer
  refuses it.
- `remove-courier` hands over the courier's pile today, whatever its timetable says, and forgets its
  terms, timetable and canceled calls. Its past parcels stay on record. Added again, it's a new
  courier, last in order, with the usual defaults.
- `remove-courier` waits until no customer can still collect one of that courier's parcels. Until then
  `tomorrow` still saves the courier a share, except on days canceled by `no-van`.
- A removal that's refused hands over nothing, and names the parcel that can be collected for longest.
- `put-back` is refused while the parcel's courier isn't on the list, and doesn't take an earlier parcel
  with that code instead. Once the courier is added again, the parcel comes back under its old terms.
- A parcel can be collected after its last day, until it's handed to the van.
- Today is the machine's local date. `--on` can't be later than that.
- An arrival's date can't be corrected, only its last day. A parcel that was entered twice can only be
  cleared by `collect`.
- A command that names several parcels is refused as a whole if one of them is wrong. A code that's
  named again counts once, where it's first named.
- Each word given to `find` matches inside a word of the name, or from the start of one on into the
  next ones, so `desou` finds Eve De Souza and `esouza` doesn't. "Surname, First" is turned round first.
- `find` shows a parcel that has left for 30 days, and after that only by its whole code.
- A van calls on its days of the week, unless the shop is closed or that day's call is canceled. Until
  it's set, it calls every day at 08:00, with share 1. A share is from 1 to 100.
- A van that's timed outside the opening hours still calls. Before opening, no collections are counted
  on, and after closing, the whole day's are.
- `van` replaces the days if any are given, and keeps whatever is left out, canceled calls included.
  `courier` changes none of it.
- `no-van` takes any date, even a past one or one on which the van isn't due. Its `--undo` never adds
  a call that the usual timetable doesn't have.
- Times are HH:MM, from 00:00 to 23:59, so 8:00 is refused. The shop's hours start as 08:00 to 20:00,
  and closing has to be after opening.
- `status` shows the hours, each timetable, and canceled calls from today on.
- `returns` prints today's pile even if its van doesn't call today, and then says when it next does.
  That's `never` if the shop is closed every week on all its days, or on each one up to the year 9999.
- `tomorrow` plays the next open day through. Vans come in order of time, with ties in the order that
  couriers were added. Before each delivers, its own parcels that are due back go, then the expected
  collections, and then overflow takes its room. What's been shelved stays put for the rest of the day.
- The plan shelves overflow by the names of the parcels now here that it expects still to be on each
  shelf. What the vans bring is shelved by size alone.
- It learns from the last eight weeks how likely a parcel is to leave on each open day of its stay.
  For each size, it adds up the chances of those now here and not due back, multiplies by the fraction
  of the opening hours that has passed, rounds down, and expects that many of the likeliest to be gone.
  The sum is exact, so a whole number is never rounded down. Of those that are equally likely, the one
  entered first goes first.
- It first counts how many parcels would fit if all came at the last call, with overflow tidied just
  once, then. Each van in turn gets what's left of that count, times its share, divided by its own and
  later vans' shares, rounded up. It stops sooner at the first parcel that wouldn't fit when it calls.
- Sizes follow the recent mix, leaving out those that no shelf takes, and each van goes on where the
  last stopped. The day's number is the sum of the vans', which can be less than that first count.
- "Gone" counts from the start of that day, and includes parcels in overflow. Vans that don't call come
  after the others, in courier order, with their next call after that day. Then comes the spare small
  room that's left after the last van, unless none calls.
