# Reviews

## 2027-01-07, at 82a6833
One bug was found. A tally is written as picks/passes.

### Bug: with a memory, an item that had an unlucky start may never be tried again
**Input.** The memory is the 200 that README.md suggests, and the learner is never faded. Nobody picks
for 2,000 visits. After that, 40% of those who reach item 0 pick it, and nobody wants any other.

```stet
items = List.filled_by(20, item => item)
var learner = Learner<Int>.new(4), rng = random.new(1)
learner.set_memory(200)
for _ in 0..2000 { learner.record(learner.show(items), none) }
for _ in 0..1_000_000 {
  showing = learner.show(items)
  learner.record(showing, showing.items.find_where(item => item == 0 and rng.chance(0.4)))
}
```

**The right answer.** Item 0 is shown again, since README.md says under Ranking that an item "that had
an unlucky start is tried again later". With no memory, it's in 999,990 of the million lists, and is
picked 400,243 times.

**What it did.** All of the million lists held items 9, 11, 16 and 19, and there were no picks. Item 0
stayed at 0/200, while those four were each passed over a million times.

Two more inputs show it:
- The smallest has lists of 1 from a and b, a memory of 200, and no choice in any report. After the
  first 400 visits, the next million lists were all a. With no memory, half were b.
- It also happens with steady tastes, if picks are rare. Take lists of 4 from 20 items whose appeals are
  0.1%, 0.2% and so on up to 2%, for 100,000 visits, with seeds 0 to 19. With a memory of 200, the best
  item was in none of the last 50,000 lists in 9 of the 20 runs. It stayed at 1/199, and with seed 3 it
  was last shown at about visit 1,900. Of those last visitors, 4.6% picked. With no memory, 7.1% did,
  and no run lost the best item.

I saw no tally or estimate that breaks the rules in NOTES.md, so the owner may have to choose between
those rules and the promise. README.md warns only that a memory "can be slower" to find an item that
has improved. It doesn't say that this can be never, or that an item that was always best can be lost.
A fade every 5,000 visits (6.1% picked) or a memory of 5,000 (7.1%) lost it in no run.

### For the owner to decide
README.md or NOTES.md names each of these, so none is counted as a bug.
- **An item that was seen below the choice isn't passed over.** With a, b, c, d, position 1 and 4 seen,
  c and d get no tally. That follows SPEC.md, and not the ticket. It's the open question in NOTES.md.
- **A forged or repeated report counts.** Take lists of 3, with a 90/10, b 60/40, c 30/70 and d 0/100.
  The showing `["a","junk","d"]`, read from JSON and reported 1,000 times with position 2, made the best
  list d, b, c. It also gave "junk" a tally, so whoever can forge showings can grow the saved data.
- **An item that's ineligible just once loses its place.** With those first tallies, a, b, c became
  b, d, c while a was out, which put the worst item second. Then a took four showings to regain the top.
- **An empty list lifts the limit on movement.** With those tallies and one step, d, c, b is followed by
  c, d, b. With an empty list in between, it's followed by a, b, c.
- **A pin that can't be reached leaves no list at all.** With lists of 3, b pinned at position 2 and only
  a and b eligible, `show` fails. README.md's first example has such a pin.
- **A misspelled count loads as 0, with no warning.** `{"chosen":1,"passedOver":90}` loads as 1/0, which
  has the highest estimate.

### What else was tried, and held
All of this ran in callers that added the package as a user would, apart from the last line.
- 1,620 `record_seen` reports, against a model: showings of 0 to 4 items, each position and number seen
  from -1 to past the end, the largest and smallest Int, and memories of none and 1 to 3.
- Learning from known appeals, when people give up early, never scroll or mostly see nothing, when
  eligibility flickers, when reports come in shuffled batches of 1,000, and when 1,000 people share a
  learner. The share who picked was within 3 points of the best list's.
- Saving as JSON and bytes, for 14 types of item, with empty, NUL and look-alike texts. Every cut of a
  saved learner's bytes was refused, and no change of one byte led to a panic. Nor did JSON with a
  repeated key, a null, a missing field, or a count at or past its limit.
- A million Text items, for which showing, reporting, saving and fading each took under a second.
  Reversing a list of 1,000 in one showing took 4 s for Ints and 6 s for Texts.
- The ticket's cases in tests/seen.tests pass, and README.md's 75% and 10% came out the same again.

## 2027-01-08, at 509701e
No new bug was found. The code is as it was at the review above, so that one's bug is still open.

### For the owner to decide
None is counted as a bug. The lists and tallies follow README.md and NOTES.md, and the last is a
refusal to build.
- **A pin that changes often fills the list with the items that were pinned before.** With lists of 4,
  pinning q at the top in place of p turns p, a, b, c into q, p, a, b. Take 20 items whose appeals are 2%
  to 40%, and pin the eight worst at the top in turn, one each showing. With one step, the lists were
  5, 4, 3, 19, then 6, 5, 4, 19, and so on, where 19 is the best. Of the last 10,000 of 20,000 visitors
  in 20 runs, 54% picked, and the second best item was in 8% of their lists. With three steps, or with
  those eight eligible only while pinned, 78% picked. README.md doesn't warn of this.
- **A memory never forgets an item's last pick,** since picks round up. That matters if picks are rare,
  as in the bug above. Take lists of 2 from a and b, where b's appeal is 0.2%, and a's is 40% for 1,000
  visits and then 0. With a memory of 200, a was on top of 64% of the lists from 400,000 to 500,000
  visits after that, in 20 runs. If a had never been picked, it was 37%. With no memory, or one of
  5,000, it was none. README.md says that a memory "gets a stale favorite off the top", and not that it
  can keep coming back.
- **With no memory too, "tried again later" can be very late.** With lists of 1 and appeals of 80% and
  90%, one run in 500 left the better item at 1/4, and didn't show it from visit 5,722 to about 101,500.
  An item at 0/60 has an estimate of 0.39 even after 2^56 reports, so it never gets past one of 40%.
- **Two items can't share a pinned place, even if they're never eligible together.** With "in" and "out"
  both pinned at 0, and only "in" and "a" eligible, `show` fails. So does README.md's way to keep an item
  last, if it's also used when nothing is eligible, since it gives position -1.
- **A forgotten item stays in the saved data while it's in the last list.** After `forget("private")`
  and a fade, the JSON still had `"last_shown":["private","b"]`. That matters if people can erase a
  suggestion.
- **A program that says `must not panic` can't be released** if it calls `show`, `show_after`, `record`
  or `record_seen`, though they're proved not to panic. Stet reports unproved guards in the package.
  The same program was released with `claim never panics` on its `main`, or with
  `must only panic explicitly`.

### What else was tried, and held
- A server that keeps a learner and each person's showing in Stet's store. Four people sent 2,000
  reports at once, about half of them bad, and it was killed and restarted twice. Just the good ones
  were accepted, and every tally matched a count kept outside.
- Native, JavaScript and Wasm builds, for five histories of 20,000 visits with pins, memories, fades and
  reloads. The lists, the listed items' estimates and the saved forms were the same, bit for bit.
- Upgrading a program that had recorded its saved types with the version from before memories. It was
  checked and released with no edit.
- From a user's program, a bad pin, position, number seen or memory prints its message. A showing or a
  learner can't be built or edited there to get around its rules.
- Saving 14 types of item, such as decimals, moments, i128s, UUIDs and untagged variants.
- A million tallies, with keys that differ only in their high bits. Showing, saving, loading and
  forgetting them all each took under 0.4 s, as did loading and using a forged showing of a million
  items. So did a list of 1,000 from 200,000 that tie, which kept their order, and one with 1,000 pins.
- Learning with up to 1,000 items, a stream of new ones, a promotion that comes and goes, and 10,000
  people who share a learner. One step got at most a point fewer picks than 99 steps did.
- slow/item_types.sh passes for all nine types, the package's own release passes, and measure/main.stet
  gives the figures in README.md's table.
