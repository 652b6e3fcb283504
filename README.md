# shortlist
A Stet package that learns which few items to show, and in what order, from the position that a
person picks. It suits suggestion menus and help panels, which people read from the top until
something suits. Items above the choice count as passed over, and those below it as unseen. Items are
ranked by an optimistic estimate of their appeal, so little-known ones get a try. The list honors
pins, and moves only a little at a time.

Add it to your project with `stet add PATH_TO_THIS_FOLDER local/shortlist`.

```stet
import local/shortlist { Learner, Pin }

fn main() {
  var learner = Learner<Text>.new(size: 3)
  eligible: List<Text> = ["Billing", "Shipping", "Returns", "Contact us"]
  pins = [Pin<Text> { item: "Contact us", position: 2 }]

  showing = learner.show(eligible, pins)
  Console.print(showing.items.join(", "))  // Billing, Shipping, Contact us

  // Positions count from 0. If they read the list and chose nothing, pass `none`.
  learner.record(showing, chosen: 1)
  Console.print(learner.show(eligible, pins).items.join(", "))  // Shipping, Billing, Contact us
}
```

demo/main.stet is a help panel that learns from 3,000 simulated visitors.

## Calls
An item can be anything that can be a Map's key, such as a Text, an Int or a variant of your own. The
package reads no clock, file or random numbers, so the same calls always give the same lists.

| Call | What it does |
|-|-|
| `Learner<Item>.new(size, max_steps = 1)` | Makes a learner whose lists have up to `size` items. |
| `show(eligible, pins = [])` | Returns the next `Showing`, whose `items` stay close to the last one's. |
| `show_after(previous, eligible, pins = [])` | The same, for people who share a learner. Pass the last showing that this person saw, or `none`. |
| `record(showing, chosen)` | Learns from the position that was chosen, or from `none`. It fails with `NoSuchPosition` if that showing had no such position, or with `CountIsFull` (see Saving). |
| `tally(item)` | Says how often an item was `chosen` and `passed_over`. |
| `optimistic_appeal(item)` | Returns the number that an item is ranked by, from 0 to 1. |
| `forget(item)` | Drops what's known about an item. |

**Feedback.** Keep each showing until you know the choice. You can report it late, out of order or
never. Report it only once, since every call counts, and not at all if the list went unread.

**Ranking.** An item's estimate is the top of the Wilson score interval for its chance of being
chosen once it's reached, with z² = ln(reports + 2). So an item that nobody has reached scores 1, and
one that had an unlucky start is tried again later. Old feedback counts as much as new.

**Movement.** A list takes up to `max_steps` steps between showings. In a step, two neighbors trade
places, or the last item gives way to a new one. Pinned places are stepped over. Some changes can't
wait, and use no steps: an item that's no longer eligible is replaced where it stood, a new pin pushes
items aside, and a shorter list closes up.

**Pins.** A pin applies only while its item is eligible. `show` fails with a `BadPin` if a pin is
outside the list, if two pins disagree, or if too few items are eligible to reach a pin's place. So to
keep an eligible item last in a list that may run short, pin it at `min(size, number eligible) - 1`.

**Saving.** `Learner` and `Showing` can be written as JSON or bytes, if their items can, as in
`json.encode(learner)` and `json.decode<Learner<Text>>(text)`. A showing isn't signed, so keep it on
your server if its viewer might forge one. A count can't pass 2^56, which only damaged data comes
near. `record` fails with `CountIsFull` if it would.

**Speed.** A `show` sorts the eligible items. On one core, that took 6 µs for 20 of them, 0.15 ms for
1,000 and 0.4 s for a million. It's made for short lists: the time also grows with `size` times the
number eligible, and with `size` for each step. Reordering a whole list in one showing took 2 ms for
100 places, and 3 s for 1,000.

## What's proved
These are checked here for Text or Int items. They assume that memory and time don't run out. Your
program only proves them again, for its own type of item, if one of its claims relies on them.

**Feedback**
- Recording a choice adds one to the chosen item's `chosen`, and one to `passed_over` for each item
  above it in the showing that you pass, whatever has been shown since. No other tally changes, so
  items below the choice are never credited or penalized.
- Only an item's tally and the number of reports decide its estimate. So one that's below the choice
  fares just as if it hadn't been shown.
- A new learner has no tallies, and `forget` clears one item's and no other.

**Lists**
- A list holds only eligible items, each at most once, with each eligible pinned item in its place. It
  has `size` items, or all that are eligible if there are fewer.
- Every list is at most `max_steps` steps from the one that eligibility and pins force, even when a pin
  is new or the list gets shorter. In that forced list, the previous items that are still eligible and
  unpinned keep their order. One moves down only if a pin or another of them pushes it, and up only to
  keep them on the list. One leaves only if those above it fill the list. The places that are left go
  to the other items with the highest estimates, best first.
- Each step raises an item past one with a lower estimate. A list takes all of its `max_steps`, unless
  fewer put its unpinned places in the best order. However many it takes, an item only gets ahead of
  one that it was behind in the forced list if its estimate is higher, so ties stay in order.
- A first list, or one after an empty list, has its unpinned places in the best order at once. That
  includes `show_after(none, …)`, whatever `show` last returned.
- Unless the list gets shorter or a pin is new, no previous item that's still eligible moves more than
  `max_steps` unpinned places, where being off the list counts as just below its end. At most
  2 × `max_steps` of those items move at all. A new item can appear anywhere, even at the top, in
  place of one that's no longer eligible.

**Refusals**
- `show`, `show_after` and `record` fail exactly for the reasons above, and then change nothing.
- `record`'s error names the right reason, position and size.
- None of them panics, whatever counts were loaded.

**Saving**
- A learner or a showing that's written as JSON or bytes reads back equal to what was written.

The proofs take "estimate" and "best" from `optimistic_appeal`. Of that number's value, they show only
that it's 1 for an item that was never passed over, and that it's never NaN or over 1, which the code
ensures by capping it.

## What's only tested
- That the estimate is the Wilson bound and is above 0, that a report only lowers it by passing the
  item over, and that lists settle on the best items for simulated people.
- Which step a list takes when several would improve it, and the order of new items that tie.
  tests/model.tests compares whole lists with those of a plain model.
- Which `BadPin` a refused list gives.
- That the saved forms stay the same from one version to the next.
- That a program with its own type of item can be released (test/importer.sh), and can rely on the
  claims (test/relying.sh). slow/item_types.sh tries the second for nine types.

When a showing or a learner is loaded, it's checked at run time for a repeated item and for a count
that's out of range. Its counts aren't checked against each other, and a tally's count that's missing
from the JSON reads as 0.
