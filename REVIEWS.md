# Reviews

## 2027-01-07, at 82a6833
One bug was found. A tally is written as picks/passes.

### Bug: with a memory, an item that had an unlucky start may never be tried again
**Input.** The memory is the 200 that README.md suggests, and the learner is never faded. Nobody picks
for 2,000 visits. After that, 40% of those who reach item 0 pick it, and nobody wants any other.

```stet
items = List.filled_by(20, item => item)
var learner = Learner<Int>.new(4), rng = random.new(1)
learner.set_memory(200)
for _ in 0..2000 { learner.record(learner.show(items), none) }
for _ in 0..1_000_000 {
  showing = learner.show(items)
  learner.record(showing, showing.items.find_where(item => item == 0 and rng.chance(0.4)))
}
```

**The right answer.** Item 0 is shown again, since README.md says under Ranking that an item "that had
an unlucky start is tried again later". With no memory, it's in 999,990 of the million lists, and is
picked 400,243 times.

**What it did.** All of the million lists held items 9, 11, 16 and 19, and there were no picks. Item 0
stayed at 0/200, while those four were each passed over a million times.

Two more inputs show it:
- The smallest has lists of 1 from a and b, a memory of 200, and no choice in any report. After the
  first 400 visits, the next million lists were all a. With no memory, half were b.
- It also happens with steady tastes, if picks are rare. Take lists of 4 from 20 items whose appeals are
  0.1%, 0.2% and so on up to 2%, for 100,000 visits, with seeds 0 to 19. With a memory of 200, the best
  item was in none of the last 50,000 lists in 9 of the 20 runs. It stayed at 1/199, and with seed 3 it
  was last shown at about visit 1,900. Of those last visitors, 4.6% picked. With no memory, 7.1% did,
  and no run lost the best item.

I saw no tally or estimate that breaks the rules in NOTES.md, so the owner may have to choose between
those rules and the promise. README.md warns only that a memory "can be slower" to find an item that
has improved. It doesn't say that this can be never, or that an item that was always best can be lost.
A fade every 5,000 visits (6.1% picked) or a memory of 5,000 (7.1%) lost it in no run.

### For the owner to decide
README.md or NOTES.md names each of these, so none is counted as a bug.
- **An item that was seen below the choice isn't passed over.** With a, b, c, d, position 1 and 4 seen,
  c and d get no tally. That follows SPEC.md, and not the ticket. It's the open question in NOTES.md.
- **A forged or repeated report counts.** Take lists of 3, with a 90/10, b 60/40, c 30/70 and d 0/100.
  The showing `["a","junk","d"]`, read from JSON and reported 1,000 times with position 2, made the best
  list d, b, c. It also gave "junk" a tally, so whoever can forge showings can grow the saved data.
- **An item that's ineligible just once loses its place.** With those first tallies, a, b, c became
  b, d, c while a was out, which put the worst item second. Then a took four showings to regain the top.
- **An empty list lifts the limit on movement.** With those tallies and one step, d, c, b is followed by
  c, d, b. With an empty list in between, it's followed by a, b, c.
- **A pin that can't be reached leaves no list at all.** With lists of 3, b pinned at position 2 and only
  a and b eligible, `show` fails. README.md's first example has such a pin.
- **A misspelled count loads as 0, with no warning.** `{"chosen":1,"passedOver":90}` loads as 1/0, which
  has the highest estimate.

### What else was tried, and held
All of this ran in callers that added the package as a user would, apart from the last line.
- 1,620 `record_seen` reports, against a model: showings of 0 to 4 items, each position and number seen
  from -1 to past the end, the largest and smallest Int, and memories of none and 1 to 3.
- Learning from known appeals, when people give up early, never scroll or mostly see nothing, when
  eligibility flickers, when reports come in shuffled batches of 1,000, and when 1,000 people share a
  learner. The share who picked was within 3 points of the best list's.
- Saving as JSON and bytes, for 14 types of item, with empty, NUL and look-alike texts. Every cut of a
  saved learner's bytes was refused, and no change of one byte led to a panic. Nor did JSON with a
  repeated key, a null, a missing field, or a count at or past its limit.
- A million Text items, for which showing, reporting, saving and fading each took under a second.
  Reversing a list of 1,000 in one showing took 4 s for Ints and 6 s for Texts.
- The ticket's cases in tests/seen.tests pass, and README.md's 75% and 10% came out the same again.
