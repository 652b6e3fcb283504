# shortlist
This Stet package learns which few items to show, and in what order, from the position that a person
picks. It suits suggestion menus and help panels, which people read from the top until something suits.

You say which items are eligible, show the list that comes back, and report what was chosen. The items
above the choice count as passed over, and those below it are left alone. Each item is ranked by an
optimistic *estimate* of its appeal, so little-known ones get a try. The list honors pinned positions, and
moves only a little at a time so that it stays familiar.

## A first program
Add the package to your project with `stet add PATH_TO_THIS_FOLDER local/shortlist`, and put this in
src/main.stet:

```stet
import local/shortlist { Learner, Pin }

fn main() {
  var learner = Learner<Text>.new(size: 3)
  eligible: List<Text> = ["Billing", "Shipping", "Returns", "Contact us"]
  pins = [Pin<Text> { item: "Contact us", position: 2 }]

  showing = learner.show(eligible, pins)
  Console.print(showing.items.join(", "))

  // Positions count from 0. If they read the list and chose nothing, pass `none`.
  learner.record(showing, chosen: 1)
  Console.print(learner.show(eligible, pins).items.join(", "))
}
```

`stet run` then prints the first list, and the one that follows a pick of Shipping:

```text
Billing, Shipping, Contact us
Shipping, Billing, Contact us
```

demo/main.stet is a longer example, in which a help panel learns from 3,000 simulated visitors.

## Calls
An item can be anything that can be a Map's key, such as a Text, an Int or a variant of your own. The
package reads no clock, file or random numbers, so the same calls always give the same lists.

| Call | What it does |
|-|-|
| `Learner<Item>.new(size, max_steps = 1)` | Makes a learner whose lists have up to `size` items. |
| `show(eligible, pins = [])` | Returns the next `Showing`, whose `items` stay close to the last one's. |
| `show_after(previous, eligible, pins = [])` | Does the same for people who share a learner. Pass the last showing that this person saw, or `none`. |
| `record(showing, chosen)` | Learns from the position that was chosen, or from `none`. |
| `record_seen(showing, chosen, seen)` | Does the same for a person who saw only the first `seen` items. |
| `tally(item)` | Returns an item's *tally*, which is how often it was `chosen` and `passed_over`. |
| `optimistic_appeal(item)` | Returns the estimate that an item is ranked by, from 0 to 1. |
| `set_memory(memory)` | Limits how much past feedback each item keeps, or with `none` removes the limit. Read it as `learner.memory`. |
| `fade()` | Halves every tally once, and forgets the items that are left with nothing. |
| `forget(item)` | Drops what's been learned about an item. |

## Showing a list
A list takes up to `max_steps` steps between showings. In a step, two neighbors trade places, or the last
item gives way to a new one. Pinned places are stepped over. Some changes can't wait, and use no steps: an
item that's no longer eligible is replaced where it stood, a new pin pushes items aside, and a shorter list
closes up.

A pin applies only while its item is eligible. `show` fails with a `BadPin` if a pin is outside the list,
if two pins disagree, or if too few items are eligible to reach a pin's place. So to keep an eligible item
last in a list that may run short, pin it at `min(size, number eligible) - 1`. Leave that pin out when
nothing is eligible, since its position would be -1, which is refused.

## Reporting what was chosen
Keep each showing until you know the choice. You can report it late, out of order or never, but report it
only once, since every call counts.

To `record`, no choice means that the whole list was passed over. If the list went unread, don't report it.
If you know how far the person got, as when a panel has to be scrolled, call `record_seen`, which makes for
steadier lists. With `chosen: none, seen: 2`, it passes over just the top two items, pinned or not. Items
below a choice are left alone even if they were seen.

A report is refused, and changes nothing, for the first of these reasons that applies. Only `record_seen`
can fail for the second or third.

| Failure | Why |
|-|-|
| `NoSuchPosition { position, size }` | The choice is outside the showing. |
| `BadSeenCount { seen, size }` | `seen` isn't from 0 to the showing's length. |
| `ChoiceNotSeen { position, seen }` | The choice isn't among the items that were seen. Position 2 needs at least 3 seen. |
| `CountIsFull` | The report would take a count past 2^56, which only damaged data comes near. |

## When tastes change
At first, old feedback counts as much as new. So a learner with a long past is slow to follow a change of
tastes, and may never retry an item that had an unlucky start. There are two remedies.

**A memory gets a stale favorite off the top, and has unlucky items tried again.** It's the most picks and
passes, together, that one item's tally may hold. After `learner.set_memory(200)`, a tally that has reached
200 is halved before a report adds to it, and an item's estimate rises the longer it waits for a try. Start
at about 200. A smaller memory reacts sooner, but makes lists restless. A new learner has none, and
`set_memory` fails with `BadMemory` for a number that isn't from 1 to 2^56.

If picks are rare, you need a larger memory, since a memory of 2 or more never forgets an item's last
pick. Make it at least 10 divided by the smallest appeal that you need to tell from none, such as 5,000
for 0.2%. If that would react too slowly, `forget` an item when you know that it has gone stale.

**Fading finds an item that has become good off the list,** where nobody reaches it. Call `learner.fade()`
after a redesign, or regularly, starting at about once in 250 visits for each item. Fading more often finds
such an item sooner, but costs picks. In time it also clears retired items out of the saved data.

## Saving
A `Learner` or a `Showing` can be written as JSON or bytes if its items can, as in `json.encode(learner)`
and `json.decode<Learner<Text>>(text)`. That saves all that it knows. A showing isn't signed, so keep it on
your server if its viewer might forge one.

`forget` leaves an item in the learner's last list, so that the next one stays
familiar, and that list is saved. To erase an item completely:
1. Call `forget(item)`.
2. Call `show` without it among the eligible items, which replaces the last list. `show_after` doesn't.
   If that call fails, the last list is as it was.
3. Save the learner again, and delete its older copies.
4. Discard any `Showing` of yours that names it. Reporting one could give the item a new tally.

## Limits
- **A program that says `must not panic` can't be released if it shows or records.** It can be with
  `claim never panics` on its `main`, or with `must only panic explicitly`.
- **New items can keep an old one out for good.** Items that were never passed over rank first. So if
  enough new ones are eligible at every showing to fill the list, an old one is never retried, even with a
  memory.
- **A retry can come late.** An item comes back once its estimate passes that of the last unpinned item on
  the list, and a step is free. The better the list is doing, the longer that takes. It never happens with
  `max_steps` of 0, or if every place is pinned.
- **It's made for short lists.** Each `show` sorts the eligible items, and its time also grows with `size`
  times their number, and with `size` for each step.

## What's proved
Each rule is proved here for one type of item, either Text or Int. Your program only proves a rule
again, for its own type of item, if one of its claims relies on it. The proofs assume that the computer
doesn't run out of memory or time.

**Feedback**
- A report credits the chosen item once, and passes over each item above it once. It goes by the showing
  that you pass, whatever has been shown since.
- With no choice, `record` passes over the whole list once, and `record_seen` just the items that were
  seen.
- A tally whose total equals the memory is halved just before a report adds to it.
- A report changes no other tally. So an item that's below the choice, or wasn't seen, is never credited
  or penalized, and still has no tally if it had none.
- Each report that's accepted adds one to the number of reports, even if nothing was seen.
- With a memory, a report restarts the wait of each item that it passes over, and adds one to every other.
- Only an item's tally and the number of reports decide its estimate, along with the memory and its wait
  if there's a memory. So one that's below the choice, or wasn't seen, gets the same estimate as if it
  hadn't been shown. That estimate can still change, since the number of reports has gone up.
- A new learner has no tallies and no memory, and `forget` drops one item's tally and wait, and no other's.

**Fading**
- While a learner has a memory, no tally's total is ever over it.
- `fade` halves every tally once, and keeps no empty one.
- Setting a memory halves each tally just as often as it takes to fit. So raising or removing it changes
  none.
- Neither fading nor setting a memory raises a count, or changes the number of reports or the last list.

**Lists**
- A list holds only eligible items, each at most once, with each eligible pinned item in its place. It
  has `size` items, or all that are eligible if there are fewer.
- Every list is at most `max_steps` steps from the *forced list*, which is the previous list with just
  the changes that eligibility and pins require.
- In the forced list, the previous items that are still eligible and unpinned keep their order. One
  moves down only if a pin or another of them pushes it, and up only to keep them on the list. One
  leaves only if pins and the rest of them fill the list. The places that are left go to the other items
  with the highest estimates, best first.
- An item whose place a pin took stays only if each that left had a lower estimate, or tied and was below
  it. An item leaves while one below it stays only if a pin took its place, and its estimate is lower
  than that one's, or than that of an unpinned, eligible item further down.
- Each step raises an item past one with a lower estimate. A list takes all of its `max_steps`, unless
  fewer put its unpinned places in the best order. However many it takes, an item only gets ahead of
  one that it was behind in the forced list if its estimate is higher, so ties stay in order.
- A first list, or one after an empty list, has its unpinned places in the best order at once. That
  includes `show_after(none, …)`, whatever `show` last returned.
- Of the previous items that are still eligible, at most 2 × `max_steps` move, and none by more than
  `max_steps` unpinned places. Being off the list counts as just below its end. These two limits don't
  apply when the list gets shorter, a pin is added or moved, or a pinned item becomes eligible. Nor do
  they cover a new item, which can appear even at the top, in place of one that's no longer eligible.

**Refusals**
- `show`, `show_after`, `record`, `record_seen` and `set_memory` fail exactly for the reasons that this
  page gives, and then change nothing. `fade` can't fail.
- A report's error names the right reason, position, size and number seen.
- None of them panics, whatever counts were loaded.

**Saving**
- A learner or a showing that's written as JSON or bytes reads back equal to what was written. This is
  proved only for Text items.

The proofs take "estimate" and "best" from `optimistic_appeal`. Of that number's value, they show only
that it's 1 for an item that was never passed over, and that it's never NaN or over 1, which the code
ensures by capping it.

## What's only tested
- That the estimate is the Wilson bound and is above 0, and that a report only lowers it by passing the
  item over.
- That lists settle on the best items for simulated people, and that the best item recovers from an
  unlucky start.
- That with a memory, every eligible item keeps being tried while people pass over the whole list and no
  new items arrive. That's tested after generated histories, for memories up to 30, with changing pins
  for memories up to 6, and in fixed cases for one of 200.
- That a pin that changes every showing doesn't push the best items off the list.
- That giving the number seen steadies the list when people give up early.
- That fading, or setting a first or smaller memory, never lowers an estimate. The prover can't follow the
  logarithm in it.
- That a saved learner no longer names an item that was erased as Saving describes.
- That a report's cost doesn't grow with the number of items known.
- Which step a list takes when several would improve it, and the order of new items that tie.
  tests/model.tests compares whole lists with those of a plain model, apart from an overdue item's step,
  which has tests of its own.
- Which `BadPin` a refused list gives.
- What the saved forms look like, that those of earlier versions still load, and that a tally with a
  missing count doesn't.
- That a program with its own type of item can be released (test/importer.sh), and can rely on the
  claims (test/relying.sh). slow/item_types.sh tries the second for nine types.
- That the first example prints what's shown (test/readme.sh), and which rules about panics a program can
  be released with (test/panic_rules.sh).

When a showing or a learner is loaded, it's checked at run time for a repeated item, a missing count, a
count or a memory that's out of range, a tally that's over the memory, and an impossible wait. Tallies
aren't checked against the number of reports.

## The exact rules
**Estimates.** An item's estimate is the top of the Wilson score interval for its chance of being chosen
once it's reached, with z² = ln(reports + 2). So an item that nobody has reached scores 1.

**Waits.** With a memory, z² is also multiplied by 1 + wait / (10 × memory). An item's *wait* is the number
of reports since it was last passed over, or since the learner got a memory if that's later. So raising or
removing a memory can lower an estimate. An item that has waited 1,000 times the memory is *overdue*. If
it's the next to come onto the list, its step goes before any swap, so that swaps can't keep it out.

**Halving.** Picks round up and passes round down, but a tally whose total is 1 becomes nothing. Setting
a memory at once halves each tally that's over it, until it fits. With a memory, halving always makes
room, so only the number of reports can give `CountIsFull`.

**Who leaves.** When pins leave no room for all the previous items that are still eligible and unpinned,
those leave one at a time, using no steps. Of the last that remains and those whose places pins took, the
one with the lowest estimate leaves. In a tie, the lowest on the list does. So pinning q at the top of p,
a, b, c gives q, a, b, c if p's estimate is below c's, and otherwise q, p, a, b.

## Upgrading
A learner that was saved before there were memories loads with none, and one from before there were waits
starts them at 0. Those versions can't read this one's bytes for a learner, and ignore what's new in its
JSON.

A saved tally that lacks either count is refused as damaged, where early versions read a 0. They always
wrote both, so all that they saved still loads. But if your program recorded its saved types with one of
them, `stet check` notices the change, and prints a `stet accept` command to run once. For a store, that
confirms `Learner:same` and `Tally=SavedTally`. For a file it's `:lost` on your own type, which despite
the name deletes nothing, and leaves the file readable. If you put a `format.Flat<Tally>` in your own
JSON, give that record the two counts as fields instead.

## Measurements
[measure/README.md](measure/README.md) has the simulations behind the advice above, how late a retry can
come, and how long each call takes.
