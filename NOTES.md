# Notes

## Rules that must always hold
1. An item that's below the one that I chose, or that I never saw, is neither credited nor penalized. My
   report leaves its tally exactly as it was, even a full one, gives it none if it had none, and never
   lowers its estimate. That holds for an item below my choice even if I saw it.
2. The item that I chose is credited once, and each one above it is passed over once. If its total
   already equals the memory, its tally is halved first.
3. A list holds only eligible items, each at most once, and is as full as they allow.
4. An eligible item that's pinned is in its place.
5. My feedback applies to the list that I was shown, even if the order has changed since.
6. The list never moves further between showings than the limit allows, unless eligibility or pins
   force it to.
7. A call that's refused changes nothing.
8. As far as rule 6 allows, the list moves toward the higher estimates, and no step goes the other way.
9. While a learner has a memory, no tally's total is ever over it.
10. Fading, or setting a first or smaller memory, never lowers any item's estimate. Neither fading nor
    setting any memory raises a count.
11. A saved tally that lacks its picks or its passes never loads, in a learner or in a type of my own.
12. With a memory, an eligible item is tried again in time, if people keep passing over the whole list.
    Rules 4 and 6 come first, so that takes an unpinned place and at least one step. Items that were
    never passed over rank first, so if enough new ones are eligible at every showing to fill the list,
    an old one is never retried.

## Other rules
Lists:
- An item that's listed twice as eligible counts once, and so does a pin that's given twice.
- A pin that's outside the list, or that disagrees with another, is refused even if its item isn't
  eligible.
- Among new items that tie, the one that's first in the eligible items goes first.
- Of the steps that a list could take, it takes the one with the largest gap in estimates, unless an item
  is overdue. If gaps are equal, it takes the one nearest the top.
- If the previous list was longer than `size`, its extra items leave just as they do when pins leave no
  room. An item that leaves that way can come back in the same showing, by a step.

Reports:
- A report counts even if its showing was forged, or came from another learner.
- A pinned item is credited and passed over like any other.
- A late report counts under the memory that applies when it's reported.
- Every report makes all the estimates a little more optimistic, so two items that nobody reaches can
  trade places in time. That doesn't break rule 1, since an item gains as much if it isn't shown.

What a learner keeps:
- An item keeps its tally while it's ineligible.
- Removing the memory drops every item's wait. Changing it from one number to another, or fading, keeps
  the waits of the items that are still known.
- Saved data is refused as damaged if a wait would be negative, or if its clock has counted more reports
  than it has.
- A learner with a count of 2^56 still loads and shows lists.
