// Learns which few items to show, and in what order, from the position that a person picks.

pub module

import ./tally

pub type Tally = tally.Tally
