# Notes

## Open questions about the spec
- **What does "no choice" say?** We take it that the person read the whole list, so every item was
  passed over. A caller who knows that the list went unread shouldn't report it.
- **How is "how far the list moves" measured?** In steps, for the list as a whole. In one step, two
  neighbors trade places, or the last item gives way to a new one. Pinned places are stepped over.
  Changes that eligibility or pins force are made at once, and use no steps.
- **What if a pinned item isn't eligible?** Eligibility wins. The item isn't shown, and its place is
  filled like any other.
- **What if too few items are eligible to reach a pin's place?** The call is refused, since any list
  would have a gap, or lack the pinned item, or have it in the wrong place.
- **What if a count can't grow?** Only damaged saved data gets near the limit, 2^56. Such a learner
  still loads and shows lists, but a report that would pass the limit is refused. Capping the count
  would break rule 2 silently, and a lower limit on loading would let a learner be saved that can't
  be loaded.
- **May an item's estimate rise while it's below the choice?** Its tally doesn't change, but every
  report makes all the estimates a little more optimistic, and the less known ones more so. So two
  items that nobody reaches can trade places in time. Fixed optimism would stop that, but then an item
  with an unlucky start might never be tried again.
- **Should a showing count only once?** Every report counts, even a repeat, or one of a showing that
  was forged or came from another learner. Refusing those would take an id on each showing, and a
  record of the unreported ones that grows or expires.
- **Should old feedback fade?** It doesn't, so a learner with a long past is slow to follow a change
  of tastes, unless the caller uses `forget`. Fading would change the tallies of unseen items.
- **Should loading be stricter?** A tally may be larger than the number of reports, and a count that's
  missing from a tally's JSON reads as 0. That lets a user seed a learner by hand, but hides some
  damage. Refusing either would reject files that load today.

## Rules that must always hold
1. An item below the one that I chose is never credited or penalized, and its estimate never falls.
2. The item that I chose is credited once, and each one above it is passed over once.
3. A list holds only eligible items, each at most once, and is as full as they allow.
4. An eligible item that's pinned is in its place.
5. My feedback applies to the list that I was shown, even if the order has changed since.
6. The list never moves further between showings than the limit allows, unless eligibility or pins
   force it to.
7. A call that's refused changes nothing.
8. As far as rule 6 allows, the list moves toward the higher estimates, and no step goes the other way.

## Other rules
- An item that's listed twice as eligible counts once, and so does a pin that's given twice.
- A tie never moves an item that's on the list, even in a showing of many steps. Among new items that
  tie, the one that's first in the eligible items goes first.
- Of the steps that a list could take, it takes the one with the largest gap in estimates. If
  gaps are equal, it takes the one nearest the top.
- A list is only held close to the one just before it. So a first list, or one that follows an empty
  list, is in the best order at once.
- When a new pin leaves no room for all the previous items, the lowest ones leave.
- A pin that's outside the list, or that disagrees with another, is refused even if its item isn't
  eligible.
- A pinned item is credited and passed over like any other.
- An item keeps its tally while it's ineligible. A forgotten item gets a new one if an earlier showing
  of it is then reported.
