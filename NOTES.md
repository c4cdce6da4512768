# Notes

## Open questions
- **Should an arrival or a put-back ask for `--long` if the weekly closed days make its period very
  long?** They don't, and `closed-weekly` only looks at parcels that are in the shop. So if the open
  days are listed by mistake while it's empty, the next parcel's ten open days become ten weeks.
- **Is Flat a surname in "Tom Flat Jr"?** We take it that it is, so only a real number after Flat or
  Apt makes it a door number. With one, as in "Tom Flat 2" or "Flat, Tom 2", he loses his surname.
- **Should the initials JR and SR be told from Jr and Sr?** They aren't, since case is ignored. So
  "Smith, JR" is Smith Jr, and only looks like "JR Smith".

## Rules that must always hold
1. No parcel is lost: every parcel received is on exactly one shelf, in overflow, collected or
   returned.
2. No shelf is given more than it holds, or a parcel that's too big for it.
3. A parcel never goes on a return list, or back to its van, before its last day has ended.
4. A last day that was promised is never brought forward.
5. A customer gets the courier's whole holding period, and it ends on a day when the shop is open.
6. A parcel isn't sent to overflow while a shelf has room for it, or put beside a lookalike name
   while a shelf without one has room.
7. An entry is saved whole or not at all, even if the power fails or two are made at once.
8. An existing shelf or courier gets the settings that are named, and keeps the others.
9. Without `--long`, `closed-weekly` never adds more than 31 days to a promise.
10. `put-back` never takes a parcel when another with its code left on a later day.

## Other rules
- Codes, shelves and couriers ignore case and print in capitals. No shelf may be called overflow.
- A shelf has 1 to 10,000 spaces. It can't be shrunk or removed from under its parcels.
- Rule 6 is about the places that the program chooses. `move` puts a parcel anywhere that it fits.
- Overflow has no limit. Parcels leave it for a shelf only by `tidy` or `move`. `tidy` takes them in
  the order they were entered, and skips those that are due back.
- Two parcels in the shop can't share a code, but a code can be used again once its parcel has left.
- Two people with the same name count as one customer.
- Names are one customer if they differ only in case, accents, apostrophes, characters that can't be
  seen or "Surname, First" order, wherever that puts a door number. Other punctuation counts as a
  space, so Mary-Jane is Mary Jane, and only looks like MaryJane.
- Names look alike if their surnames are one slip apart (a letter changed, added, dropped or swapped),
  if one's surname is a word of the other, or if they differ only in spacing. Two different initials
  aren't a slip.
- The surname is the last word, or the last before a door number such as 14, 14a or B14. If that word
  is an initial, as in "Smith J", the word before it is compared too.
- Lookalikes share a shelf, with a warning, when the only other place is overflow. Keeping them apart
  comes before keeping one customer's parcels together.
- Among equally good shelves, a parcel takes the smallest kind that fits. It takes the emptiest of
  those if they're meant for its size, and the fullest if they're meant for bigger parcels.
- A parcel keeps the terms that it arrived under, even if its courier's terms change. Correcting it to
  another courier gives it that courier's present terms, counted from its arrival, even if they
  run past an `--until` in the same correction.
- A corrected parcel stays where it is, even in overflow, or beside a name that it now looks like,
  which gets a warning. Only one whose new size doesn't fit on its shelf is placed afresh.
- A parcel that's put back is placed afresh.
- A closed day extends a promise that was already made, and opening the day again doesn't take that
  back, since the customer may have been told.
- A closure can be entered after the day, and may then take a parcel off a return pile. A weekday
  that's newly closed counts for the whole stay of each parcel in the shop, past days included.
- A weekday that's newly opened is open from tomorrow. Its dates from the first arrival on record up
  to today stay closed, and `reopen` cancels any on which the shop was really open.
- Closing for more than 31 days needs `--long`. So does a correction that holds a parcel more than 31
  days longer, whether by `--until` or by another courier's terms.
- `courier` needs `--long` whenever `--days` is over 31, even if it already has that many.
- Arrivals, collections and returns can be entered on a closed day.
- A parcel can't go back early, even if the courier recalls it or the customer refuses it.
- A parcel can be collected after its last day, until it's handed to the van.
- Today is the machine's local date. `--on` can't be later than that.
- An arrival's date can't be corrected, only its last day. A parcel that was entered twice can only be
  cleared by `collect`.
- A command that names several parcels is refused as a whole if one of them is wrong.
- Each word given to `find` matches inside a word of the name, or from the start of one on into the
  next ones, so `desou` finds Eve De Souza and `esouza` doesn't. "Surname, First" is turned round first.
- `find` shows a parcel that has left for 30 days, and after that only by its whole code.
- `tomorrow` learns from the last eight weeks how likely a parcel is to leave on each open day of its
  stay. It frees the room of those expected to leave, gives overflow its share, and then counts
  arrivals in the recent mix of sizes until one wouldn't fit. Sizes that no shelf takes are left out.
