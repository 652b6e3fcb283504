# shortlist
A Stet package that learns which few items to show, and in what order, from the position that a
person picks. It suits suggestion menus and help panels, which people read from the top until
something suits. Items above the choice count as passed over, and those below it as unseen. Items are
ranked by an optimistic estimate of their appeal, so little-known ones get a try. The list honors
pins, and moves only a little at a time.

Add it to your project with `stet add PATH_TO_THIS_FOLDER local/shortlist`.

```stet
import local/shortlist { Learner, Pin }

fn main() {
  var learner = Learner<Text>.new(size: 3)
  eligible: List<Text> = ["Billing", "Shipping", "Returns", "Contact us"]
  pins = [Pin<Text> { item: "Contact us", position: 2 }]

  showing = learner.show(eligible, pins)
  Console.print(showing.items.join(", "))  // Billing, Shipping, Contact us

  // Positions count from 0. If they read the list and chose nothing, pass `none`.
  learner.record(showing, chosen: 1)
  Console.print(learner.show(eligible, pins).items.join(", "))  // Shipping, Billing, Contact us
}
```

demo/main.stet is a help panel that learns from 3,000 simulated visitors.

## Calls
An item can be anything that can be a Map's key, such as a Text, an Int or a variant of your own. The
package reads no clock, file or random numbers, so the same calls always give the same lists.

| Call | What it does |
|-|-|
| `Learner<Item>.new(size, max_steps = 1)` | Makes a learner whose lists have up to `size` items. |
| `show(eligible, pins = [])` | Returns the next `Showing`, whose `items` stay close to the last one's. |
| `show_after(previous, eligible, pins = [])` | The same, for people who share a learner. Pass the last showing that this person saw, or `none`. |
| `record(showing, chosen)` | Learns from the position that was chosen, or from `none`. It fails with `NoSuchPosition` if that showing had no such position, or with `CountIsFull` (see Saving). |
| `record_seen(showing, chosen, seen)` | The same, for a person who saw only the first `seen` items. It can also fail with `BadSeenCount` or `ChoiceNotSeen` (see below). |
| `tally(item)` | Says how often an item was `chosen` and `passed_over`. |
| `optimistic_appeal(item)` | Returns the number that an item is ranked by, from 0 to 1. |
| `forget(item)` | Drops what's been learned about an item. The last list may still name it (see Erasing an item). |
| `set_memory(memory)` | Limits each tally's total, or with `none` removes the limit. It fails with `BadMemory` for a number that isn't from 1 to 2^56. Read it as `learner.memory`, which is `none` at first. |
| `fade()` | Halves every tally once, and forgets the items that are left with nothing. |

**Feedback.** Keep each showing until you know the choice. You can report it late, out of order or
never. Report it only once, since every call counts. If the list went unread, don't report it, or say
that 0 items were seen.

**Ranking.** An item's estimate is the top of the Wilson score interval for its chance of being
chosen once it's reached, with z² = ln(reports + 2). So an item that nobody has reached scores 1, and
one that had an unlucky start slowly rises again (see How late a retry can come). Old feedback counts
as much as new, unless you let it fade (see below).

With a memory, z² is also multiplied by 1 + wait / (10 × memory). An item's *wait* is the number of
reports since it was last passed over, or since the learner got a memory if that's later. So raising or
removing a memory can lower an estimate.

**Movement.** A list takes up to `max_steps` steps between showings. In a step, two neighbors trade
places, or the last item gives way to a new one. Pinned places are stepped over. Some changes can't
wait, and use no steps: an item that's no longer eligible is replaced where it stood, a new pin pushes
items aside, and a shorter list closes up.

**Pins.** A pin applies only while its item is eligible. `show` fails with a `BadPin` if a pin is
outside the list, if two pins disagree, or if too few items are eligible to reach a pin's place. So to
keep an eligible item last in a list that may run short, pin it at `min(size, number eligible) - 1`.

When pins leave no room for all the previous items that are still eligible and unpinned, those leave one
at a time, using no steps. Of the last that remains and those whose places pins took, the one with the
lowest estimate leaves. In a tie, the lowest on the list does. So pinning q at the top of p, a, b, c
gives q, a, b, c if p's estimate is below c's, and otherwise q, p, a, b.

**Saving.** `Learner` and `Showing` can be written as JSON or bytes, if their items can, as in
`json.encode(learner)` and `json.decode<Learner<Text>>(text)`. A showing isn't signed, so keep it on
your server if its viewer might forge one. A count can't pass 2^56, which only damaged data comes
near. A report fails with `CountIsFull` if it would. With a memory, only the number of reports can
fill up. The memory and the waits are saved too. A learner that was saved before there were memories
loads with none, and one from before there were waits starts them at 0. Earlier versions can't read this
one's bytes for a learner, and ignore what's new in its JSON.

**Erasing an item.** `forget` leaves an item in the learner's last list, so that the next one stays
familiar, and that list is saved. To erase an item completely:
1. Call `forget(item)`.
2. Call `show` without it among the eligible items, which replaces the last list. `show_after` doesn't.
   If that call fails, the last list is as it was.
3. Save the learner again, and delete its older copies.
4. Discard any `Showing` of yours that names it. Reporting one could give the item a new tally.

**Upgrading.** A saved tally that lacks either count is refused as damaged, where earlier versions read a
0. They always wrote both, so all that they saved still loads. But if your program has recorded its saved
types, `stet check` notices the change, and prints a `stet accept` command to run once. For a store, that
confirms `Learner:same` and `Tally=SavedTally`. For a file it's `:lost` on your own type, which despite
the name deletes nothing, and leaves the file readable. If you put a `format.Flat<Tally>` in your own
JSON, give that record the two counts as fields instead.

**Speed.** A `show` sorts the eligible items. On one core, with Int items and no memory, that took 2 µs
for 20 of them, 0.04 ms for 1,000 and 0.1 s for a million. It's made for short lists: the time also grows
with `size` times the number eligible, and with `size` for each step. Reordering a whole list in one
showing took 5 ms for 100 places, and 5 s for 1,000. With a memory, each of those took about 60% longer.
A report on a list of 4 took 30 to 60 ns, whether 20 items were known or a million. `fade` and
`set_memory` visit every tally, which took 1 to 25 ms for a million.

## Saying how many items were seen
To `record`, no choice means that the whole list was passed over. If you know how far the person got,
as when a panel has to be scrolled, call `record_seen` instead:

```stet
// They closed the panel after two items. Those are passed over, and the rest are left alone.
learner.record_seen(showing, chosen: none, seen: 2)
```

Count from the top of that showing, pinned items included. With 0 seen, no tally changes, but it still
counts as a report. If they chose an item, it's credited and those above it are passed over, as with
`record`. Items below the choice are left alone, even if they were seen.

The report is refused, and changes nothing, for the first of these that applies:

| Failure | Why |
|-|-|
| `NoSuchPosition { position, size }` | The choice is outside the showing. |
| `BadSeenCount { seen, size }` | `seen` isn't from 0 to the showing's length. |
| `ChoiceNotSeen { position, seen }` | The choice isn't among the items that were seen. Position 2 needs at least 3 seen. |
| `CountIsFull` | A count that the report would add to is at its limit. |

In a simulation with lists of 6 from 20 items, half of the people gave up after each item. Of the 1,000
lists after the first 5,000 visits, 75% differed from the one before with `record`, and 10% with
`record_seen`. Those are averages of 20 runs of `late_changes` in tests/learning.tests.

## Letting old feedback fade
Tastes change, and a learner with a long past is slow to follow. There are two remedies, and both halve
tallies: picks round up and passes down, but a total (picks plus passes) of 1 becomes nothing.

- **A memory gets a stale favorite off the top.** After `learner.set_memory(200)`, a report that reaches
  an item whose total is 200 halves its tally before adding to it. Tallies that are already over the
  memory are halved at once, until they fit. It never forgets an item's last pick, though (see below).
- **Fading finds an item that has become good off the list,** where nobody reaches it. Call
  `learner.fade()` nightly, say, or after a redesign. In time it also clears retired items out of the
  saved data.

These are averages of 200 runs of measure/main.stet, with lists of 4 from 20 items whose appeals are 2%,
4% and so on up to 40%. After 10,000 visits, midway between two fades, the best and worst items swap
their appeal. The new best is *found* when it starts a run of 50 lists on top. A run in which that
doesn't happen within 20,000 visits counts as 20,000. The last two columns are the price while tastes
are steady, in the 5,000 visits before the swap. The best possible list gets 84.3% of visitors to pick.

| Memory | Visits between fades | Visits until the old best first leaves the top | Visits until the new best is found | Runs that never found it | Visitors who pick | Lists that change |
|-:|-:|-:|-:|-:|-:|-:|
| none | never | 394 | 8,434 | 43 | 83.7% | 4% |
| 50 | never | 3 | 10,346 | 10 | 82.5% | 29% |
| 200 | never | 10 | 9,436 | 33 | 83.6% | 12% |
| 1,000 | never | 38 | 7,201 | 25 | 83.7% | 5% |
| none | 200 | 2 | 929 | 0 | 73.9% | 81% |
| none | 1,000 | 19 | 647 | 0 | 80.6% | 34% |
| none | 5,000 | 197 | 2,225 | 0 | 82.9% | 10% |
| 200 | 1,000 | 11 | 739 | 0 | 80.1% | 40% |
| 200 | 5,000 | 10 | 2,351 | 0 | 82.7% | 18% |

**Choosing a memory.** Start at about 200, which cost one pick in 1,000 visits here. A smaller one reacts
sooner, but makes lists restless. A memory alone is about as slow as none to find an item that has
improved off the list, since a retry ends as soon as the item is passed over.

**When picks are rare.** Picks round up, so no memory of 2 or more ever forgets an item's last pick. With
a memory of 200, an item at 1/0 (picks/passes) is still at 1/100 after 10,000 passes. It then looks as if
its appeal were 0.5% to 1%, and can keep coming back above items whose real appeal is lower. `forget`
clears it.

So make the memory at least 10 divided by the smallest appeal that you need to tell from none, such as
5,000 for 0.2%. If that would react too slowly, `forget` an item when you know that it has gone stale.
These are averages of 20 runs of measure/rare_picks.stet. The picks are in the second 50,000 visits, with
lists of 4 from 20 items whose appeals are 0.1% to 2%. The stale favorite has had no appeal for 400,000
visits, and shares a list with an item whose appeal is 0.2%.

| Memory | Visitors who pick | Lists with the stale favorite on top |
|-:|-:|-:|
| none | 7.1% | 0% |
| 200 | 6.2% | 64% |
| 1,000 | 7.1% | 50% |
| 5,000 | 7.1% | 0% |

**Choosing how often to fade.** Go by visits, and not by days. Fading makes lists change more for a
while, as items that were written off get another try. After a single fade, 34% of the next 500 lists
differed from the one before, and 9% of the 500 after that, against 4% with no fade. Here, a fade every
5,000 visits, or 250 for each item, cost under one pick in 100 visits. One every 1,000 found the new
best over three times as fast, and cost three picks in 100. One every 200 left too little to learn from.

Your figures will differ. With the best appeal at 50%, over 30 runs, the old best stayed on top for 2,335
visits with no memory, and 36 with one of 200. To try your own appeals, edit measure/main.stet and build
it with `stet build`. It runs for about three minutes.

## How late a retry can come
An item that's off the list comes back once its estimate passes that of the last unpinned item on it,
and a step is free. That never happens with `max_steps` of 0, or if every place is pinned.

The better the list is doing, the longer it takes. An item with n passes and no picks gets past an
estimate of e when z² is over n × e / (1 − e). This is how many reports that takes if e is 40%, for an
item whose passes were the learner's first reports:

| Picks/passes | No memory | Memory of 200 | Memory of 1,000 |
|-:|-:|-:|-:|
| 0/20 | 617,000 | 1,600 | 5,500 |
| 0/60 | never | 7,000 | 29,000 |
| 0/200 | never | 24,000 | 105,000 |

- **With no memory, a retry may never come.** Each further pass nearly doubles the time above, and at
  0/60 even 2^56 reports aren't enough. Such an item only comes back if the listed ones do worse, or if
  you fade or forget it.
- **With a memory, an item that's waiting keeps rising toward 1.** No tally has more passes than the
  memory, so it gets past e within 10 × memory² × e / (1 − e) / ln(reports + 2) reports. If people keep
  passing over the whole list, every eligible item keeps being tried. With a memory of 200, lists of 4
  from 20 items and no picks, none was off the list for 400 visits.
- **Swaps can put a retry off further,** if they keep taking the steps, as they may when a pin changes
  every showing. With a memory, that ends when the item that's next to come in has waited 1,000 times the
  memory. It then goes ahead of any swap.

## What's proved
Each rule is proved here for one type of item, either Text or Int. Your program only proves a rule
again, for its own type of item, if one of its claims relies on it. The proofs assume that the computer
doesn't run out of memory or time.

**Feedback**
- A report credits the chosen item once, and passes over each item above it once. It goes by the showing
  that you pass, whatever has been shown since.
- With no choice, `record` passes over the whole list once, and `record_seen` just the items that were
  seen.
- A tally whose total equals the memory is halved just before a report adds to it.
- A report changes no other tally. So an item that's below the choice, or wasn't seen, is never credited
  or penalized. After `record_seen`, such an item still has no tally if it had none.
- Each report that's accepted adds one to the number of reports, even if nothing was seen.
- With a memory, a report restarts the wait of each item that it passes over, and adds one to every other.
- Only an item's tally and the number of reports decide its estimate, along with the memory and its wait
  if there's a memory. So one that's below the choice, or wasn't seen, gets the same estimate as if it
  hadn't been shown. That estimate can still change, since the number of reports has gone up.
- A new learner has no tallies and no memory, and `forget` drops one item's tally and wait, and no other's.

**Fading**
- While a learner has a memory, no tally's total is ever over it.
- `fade` halves every tally once, rounding as above, and keeps no empty one.
- Setting a memory halves each tally just as often as it takes to fit. So raising or removing it changes
  none.
- Neither fading nor setting a memory raises a count, or changes the number of reports or the last list.

**Lists**
- A list holds only eligible items, each at most once, with each eligible pinned item in its place. It
  has `size` items, or all that are eligible if there are fewer.
- Every list is at most `max_steps` steps from the *forced list*, which is the previous list with just
  the changes that eligibility and pins require.
- In the forced list, the previous items that are still eligible and unpinned keep their order. One
  moves down only if a pin or another of them pushes it, and up only to keep them on the list. One
  leaves only if pins and the rest of them fill the list. The places that are left go to the other items
  with the highest estimates, best first.
- An item whose place a pin took stays only if each that left had a lower estimate, or tied and was below
  it. An item leaves while one below it stays only if a pin took its place, and its estimate is lower
  than that one's, or than that of an unpinned, eligible item further down.
- Each step raises an item past one with a lower estimate. A list takes all of its `max_steps`, unless
  fewer put its unpinned places in the best order. However many it takes, an item only gets ahead of
  one that it was behind in the forced list if its estimate is higher, so ties stay in order.
- A first list, or one after an empty list, has its unpinned places in the best order at once. That
  includes `show_after(none, …)`, whatever `show` last returned.
- Of the previous items that are still eligible, at most 2 × `max_steps` move, and none by more than
  `max_steps` unpinned places. Being off the list counts as just below its end. These two limits don't
  apply when the list gets shorter, a pin is added or moved, or a pinned item becomes eligible. Nor do
  they cover a new item, which can appear even at the top, in place of one that's no longer eligible.

**Refusals**
- `show`, `show_after`, `record`, `record_seen` and `set_memory` fail exactly for the reasons above, and
  then change nothing. `fade` can't fail.
- A report's error names the right reason, position, size and number seen.
- None of them panics, whatever counts were loaded.

**Saving**
- A learner or a showing that's written as JSON or bytes reads back equal to what was written. This is
  proved only for Text items.

The proofs take "estimate" and "best" from `optimistic_appeal`. Of that number's value, they show only
that it's 1 for an item that was never passed over, and that it's never NaN or over 1, which the code
ensures by capping it.

## What's only tested
- That the estimate is the Wilson bound and is above 0, and that a report only lowers it by passing the
  item over.
- That lists settle on the best items for simulated people, and that the best item recovers from an
  unlucky start.
- That with a memory, every eligible item keeps being tried while people pass over the whole list. That's
  tested after generated histories, for memories up to 30, with changing pins for memories up to 6,
  and in fixed cases for one of 200.
- That a pin that changes every showing doesn't push the best items off the list.
- That giving the number seen steadies the list when people give up early.
- That fading, or setting a first or smaller memory, never lowers an estimate. The prover can't follow the
  logarithm in it.
- That a saved learner no longer names an item that was erased as above.
- That a report's cost doesn't grow with the number of items known.
- Which step a list takes when several would improve it, and the order of new items that tie.
  tests/model.tests compares whole lists with those of a plain model, apart from the step that goes first
  after a very long wait, which has tests of its own.
- Which `BadPin` a refused list gives.
- What the saved forms look like, that those of earlier versions still load, and that a tally with a
  missing count doesn't.
- That a program with its own type of item can be released (test/importer.sh), and can rely on the
  claims (test/relying.sh). slow/item_types.sh tries the second for nine types.

When a showing or a learner is loaded, it's checked at run time for a repeated item, a missing count, a
count or a memory that's out of range, a tally that's over the memory, and an impossible wait. Tallies
aren't checked against the number of reports.
