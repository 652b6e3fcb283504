# Notes

## Open questions about the spec
- **Is a one-time `stet accept` too much to ask of users?** The ticket says both that programs need no
  edit and that a tally with a missing count never loads. Such a tally used to load, so Stet stops a
  program that has recorded its saved types until its author confirms the change. A program that flattens
  a `Tally` into its own JSON does need an edit. Rule 13 was put first. See Upgrading in README.md.

## Rules that must always hold
1. An item below the one that I chose is never credited or penalized: my report leaves its tally exactly
   as it was, even a full one, and never lowers its estimate. That holds even if I saw it.
2. The item that I chose is credited once, and each one above it is passed over once. If its total
   already equals the memory, its tally is halved first.
3. A list holds only eligible items, each at most once, and is as full as they allow.
4. An eligible item that's pinned is in its place.
5. My feedback applies to the list that I was shown, even if the order has changed since.
6. The list never moves further between showings than the limit allows, unless eligibility or pins
   force it to.
7. A call that's refused changes nothing.
8. As far as rule 6 allows, the list moves toward the higher estimates, and no step goes the other way.
9. While a learner has a memory, no tally's total is ever over it.
10. Fading, or setting a first or smaller memory, never lowers any item's estimate. Neither fading nor
    setting any memory raises a count.
11. An item that I never saw is neither credited nor penalized by my report. It keeps its tally exactly,
    even a full one, and gets none if it had none. My report never lowers its estimate.
12. With a memory, an eligible item is tried again in time, if people keep passing over the whole list.
    Rules 4 and 6 come first, so that takes an unpinned place and at least one step.
13. A saved tally that lacks its picks or its passes never loads, in a learner or in a type of my own.

## Other rules
- A tally's total is its picks plus its passes. Halving it rounds its picks up and its passes down, but
  a total of 1 becomes nothing.
- A memory is a whole number from 1 to 2^56, or none, as on a new learner. Any other is refused. Setting
  one halves each tally that's over it, as often as it takes to fit. Raising or removing it changes no
  tally.
- Removing the memory drops every item's wait. Changing it from one number to another, or fading, keeps
  the waits of the items that are still known.
- An item's wait grows with every report that doesn't pass it over, even while it's ineligible, and even
  if the report says that nothing was seen.
- A late report counts under the memory that applies when it's reported.
- Fading halves every tally once, eligible or not, and drops an item that's left with nothing.
- Neither fading nor setting a memory changes the number of reports or the last list.
- The memory is saved. Data that has none loads with none, and data is refused as damaged if its memory
  is 0 or a tally is over it.
- Waits are saved. Data that has none loads with every wait at 0. Data is refused as damaged if a wait
  would be negative, or if its clock has counted more reports than it has.
- A report may say how many items were seen, from the top of its showing, pinned ones included. With no
  choice, just those are passed over. With no choice and no number, the whole list is.
- A report of no choice and 0 seen changes no tally, but still counts as a report.
- A report is refused for the first of these that applies: its position is outside the showing, its
  number seen isn't from 0 to the showing's length, its choice wasn't seen, or a count that it would add
  to is full.
- A report that gives no number can't fail for the second or third reason, so its caller needn't handle
  them.
- A list's movement is measured in steps, for the list as a whole. In one step, two neighbors trade
  places, or the last item gives way to a new one. Pinned places are stepped over. Changes that
  eligibility or pins force are made at once, and use no steps.
- A pinned item that isn't eligible isn't shown, and its place is filled like any other.
- A list is refused if too few items are eligible to reach a pin's place.
- A learner with a count of 2^56 still loads and shows lists, but a report that would take a count past
  that is refused. With a memory, only the number of reports can be full.
- Every report makes all the estimates a little more optimistic, so two items that nobody reaches can
  trade places in time. That doesn't credit an unreached item, since it gains as much if it isn't shown.
- Every report counts, even a repeat, or one of a showing that was forged or came from another learner.
- A loaded tally may be larger than the number of reports.
- An item that's listed twice as eligible counts once, and so does a pin that's given twice.
- A tie never moves an item that's on the list, even in a showing of many steps. Among new items that
  tie, the one that's first in the eligible items goes first.
- Of the steps that a list could take, it takes the one with the largest gap in estimates. If
  gaps are equal, it takes the one nearest the top. But if the item that could come in has waited 1,000
  times the memory, that step goes first, to keep rule 12.
- A list is only held close to the one just before it. So a first list, or one that follows an empty
  list, is in the best order at once.
- If the previous list was longer than `size`, its extra items leave just as they do when pins leave no
  room. An item that leaves that way can come back in the same showing, by a step.
- A pin that's outside the list, or that disagrees with another, is refused even if its item isn't
  eligible.
- A pinned item is credited and passed over like any other.
- An item keeps its tally while it's ineligible. A forgotten item gets a new one if an earlier showing
  of it is then reported.
