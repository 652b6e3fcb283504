# Measurements
These are the figures behind the advice in [the package's README](../README.md). Most come from the
simulated people in visitors.stet, so yours will differ.

## Following a change of tastes
These are averages of 200 runs of main.stet, with lists of 4 from 20 items whose appeals are 2%, 4% and
so on up to 40%. After 10,000 visits, midway between two fades, the best and worst items swap their
appeal. The new best is *found* when it starts a run of 50 lists on top. A run in which that doesn't
happen within 20,000 visits counts as 20,000. The last two columns are the price while tastes are steady,
in the 5,000 visits before the swap. The best possible list gets 84.3% of visitors to pick.

| Memory | Visits between fades | Visits until the old best first leaves the top | Visits until the new best is found | Runs that never found it | Visitors who pick | Lists that change |
|-:|-:|-:|-:|-:|-:|-:|
| none | never | 394 | 8,434 | 43 | 83.7% | 4% |
| 50 | never | 3 | 10,346 | 10 | 82.5% | 29% |
| 200 | never | 10 | 9,436 | 33 | 83.6% | 12% |
| 1,000 | never | 38 | 7,201 | 25 | 83.7% | 5% |
| none | 200 | 2 | 929 | 0 | 73.9% | 81% |
| none | 1,000 | 19 | 647 | 0 | 80.6% | 34% |
| none | 5,000 | 197 | 2,225 | 0 | 82.9% | 10% |
| 200 | 1,000 | 11 | 739 | 0 | 80.1% | 40% |
| 200 | 5,000 | 10 | 2,351 | 0 | 82.7% | 18% |

A memory of 200 cost one pick in 1,000 visits. A memory alone is about as slow as none to find an item
that has improved off the list, since a retry ends as soon as the item is passed over.

Fading makes lists change more for a while, as items that were written off get another try. After a single
fade, 34% of the next 500 lists differed from the one before, and 9% of the 500 after that, against 4% with
no fade. A fade every 5,000 visits, or 250 for each item, cost under one pick in 100 visits. One every
1,000 found the new best over three times as fast, and cost three picks in 100. One every 200 left too
little to learn from.

With the best appeal at 50%, over 30 runs, the old best stayed on top for 2,335 visits with no memory, and
36 with one of 200. To try your own appeals, edit `common_appeals` in visitors.stet, and build main.stet
with `stet build`. It runs for about three minutes.

## When picks are rare
With a memory of 200, an item at 1/0 (picks/passes) is still at 1/100 after 10,000 passes. It then looks as
if its appeal were 0.5% to 1%, and can keep coming back above items whose real appeal is lower.

These are averages of 20 runs of rare_picks.stet. The picks are in the second 50,000 visits, with lists
of 4 from 20 items whose appeals are 0.1% to 2%. The stale favorite has had no appeal for 400,000 visits,
and shares a list with an item whose appeal is 0.2%.

| Memory | Visitors who pick | Lists with the stale favorite on top |
|-:|-:|-:|
| none | 7.1% | 0% |
| 200 | 6.2% | 64% |
| 1,000 | 7.1% | 50% |
| 5,000 | 7.1% | 0% |

## When people give up early
In a simulation with lists of 6 from 20 items, half of the people gave up after each item. Of the 1,000
lists after the first 5,000 visits, 75% differed from the one before with `record`, and 10% with
`record_seen`. Those are averages of 20 runs of `late_changes` in tests/learning.tests.

## How late a retry can come
The better the list is doing, the longer it takes. An item with n passes and no picks gets past an
estimate of e when z² is over n × e / (1 − e). This is how many reports that takes if e is 40%, for an
item whose passes were the learner's first reports:

| Picks/passes | No memory | Memory of 200 | Memory of 1,000 |
|-:|-:|-:|-:|
| 0/20 | 617,000 | 1,600 | 5,500 |
| 0/60 | never | 7,000 | 29,000 |
| 0/200 | never | 24,000 | 105,000 |

With no memory, each further pass nearly doubles the time, and at 0/60 even 2^56 reports aren't enough.

With a memory, no tally has more passes than the memory, so an item gets past e within
10 × memory² × e / (1 − e) / ln(reports + 2) reports. With a memory of 200, lists of 4 from 20 items and no
picks, none was off the list for 400 visits.

## Speed
A `show` sorts the eligible items. On one core, with Int items and no memory, that took 2 µs for 20 of
them, 0.04 ms for 1,000 and 0.1 s for a million. It's made for short lists: the time also grows with
`size` times the number eligible, and with `size` for each step. Reordering a whole list in one showing
took 5 ms for 100 places, and 5 s for 1,000. With a memory, each of those took about 60% longer. A report
on a list of 4 took 30 to 60 ns, whether 20 items were known or a million. `fade` and `set_memory` visit
every tally, which took 1 to 25 ms for a million.
