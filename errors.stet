// Why a report or a memory can be refused. `BadPin`, for a list, is in pinning.stet.

part of shortlist

// The position that was reported isn't in the list that was shown, which had `size` items.
pub data NoSuchPosition { position: Int, size: Size }

NoSuchPosition is Shown {
  fn text(self) -> Text {
    "a list of {@size.with_noun("item", "items")} has no position {@position}"
  }
}

// The number of items that were reported as seen isn't from 0 to `size`, the length of the list
// that was shown.
pub data BadSeenCount { seen: Int, size: Size }

BadSeenCount is Shown {
  fn text(self) -> Text {
    "the number seen can't be {@seen} for a list of {@size.with_noun("item", "items")}"
  }
}

// The position that was chosen is in the list, but below the items that were reported as seen.
pub data ChoiceNotSeen { position: Int, seen: Int }

ChoiceNotSeen is Shown {
  fn text(self) -> Text {
    "the choice at position {@position} wasn't seen, since the number seen is {@seen}"
  }
}

// The report would have taken a count past 2^56. No learner gets there by being used, so this one
// was loaded from damaged data.
pub data CountIsFull {}

CountIsFull is Shown {
  fn text(self) -> Text { "the learner has a count that's too large to add to" }
}

// The memory that was asked for isn't from 1 to 2^56.
pub data BadMemory { memory: Int }

BadMemory is Shown {
  fn text(self) -> Text {
    if @memory < 1 {
      "a memory of {@memory} has no room for a pick or a pass, so it must be at least 1"
    } else {
      "a memory of {@memory} is over 2^56, the most that can be counted"
    }
  }
}
