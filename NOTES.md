# Notes

## Open questions
- **What are the three couriers' rules?** SPEC.md doesn't give them, so the shopkeeper enters each
  courier: how many days, which days count, and whether the day of arrival is one of them.
- **Does a closed day extend a promise that was already made?** We take it that it does, and that
  opening the day again doesn't take the extension back, since the customer may have been told.
- **May lookalike names ever share a shelf?** We let them, with a warning, when the only other place
  is overflow. Keeping them apart comes before keeping one customer's parcels together.
- **Who is one customer?** Labels give only a name, so two people with the same name count as one.

## Rules that must always hold
1. No parcel is lost: every parcel received is on exactly one shelf, in overflow, collected or
   returned.
2. No shelf is given more than it holds, or a parcel that's too big for it.
3. A parcel never goes on a return list, or back to its van, before its last day has ended.
4. A last day that was promised is never brought forward.
5. A customer gets the courier's whole holding period, and it ends on a day when the shop is open.
6. A parcel isn't sent to overflow while a shelf has room for it, or put beside a lookalike name
   while a shelf without one has room.
7. An entry is saved whole or not at all, even if the power fails or two are made at once.
