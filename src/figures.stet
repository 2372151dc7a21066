// Sums up a set of waits.

// In whole minutes, rounded down. The typical wait is the median.
pub data Lengths { typical: Int, average: Int, longest: Int }

// Only this module can make one, so there's no average without a count of those left out of it.
pub type Figures {
  pub readonly answered: Size,
  pub readonly unanswered: Size,
  pub readonly lengths: Lengths?,
}

// The median is the middle wait, or halfway between the middle two.
spec fn Lengths.are_true_to(self, minutes: [Size]) -> Bool {
  sorted = minutes.sorted()
  half = minutes.size / 2
  minutes.has(@longest)
    and minutes.all(each => each <= @longest)
    and @average == minutes.sum() / minutes.size
    and @typical
      == if minutes.size % 2 == 1 { sorted[half] } else { (sorted[half - 1] + sorted[half]) / 2 }
}

fn Lengths.of(minutes: [Size]) -> Lengths {
  require not minutes.is_empty()
  claim result.are_true_to(minutes)

  // The typical wait is never one that most customers did worse than, or better.
  claim 2 * minutes.count(each => each > result.typical) <= minutes.size
  claim 2 * minutes.count(each => each < result.typical) <= minutes.size

  sorted = minutes.sorted()
  (low, high) = ((sorted.size - 1) / 2, sorted.size / 2)
  typical = (sorted[low] + sorted[high]) / 2

  // No wait in the lower half is above the typical one, and none in the upper half is below it.
  prove sorted[..low + 1].count(each => each > typical) == 0
  prove sorted[high..].count(each => each < typical) == 0
  prove 2 * sorted.count(each => each > typical) <= sorted.size
  prove 2 * sorted.count(each => each < typical) <= sorted.size
  Lengths { typical, average: minutes.sum() / minutes.size, longest: sorted[sorted.size - 1] }
}

// Takes each wait's minutes, or none for one that hasn't ended. Of the waits from before the
// report's first day, only those that haven't ended are counted.
pub fn Figures.of(waits: [Size?], earlier: [Size?] = []) -> Figures {
  spec carried_over = earlier.count(wait => wait is none)
  claim result.unanswered == waits.count(wait => wait is none) + carried_over
  claim result.answered + result.unanswered == waits.size + carried_over
  claim (result.lengths is none) == (result.answered == 0)
  claim if result.lengths is some(lengths) { lengths.are_true_to(waits.filter_map(wait => wait)) }

  ended = waits.filter_map(wait => wait)
  Figures {
    answered: ended.size,
    unanswered: waits.size - ended.size + earlier.count(wait => wait is none),
    lengths: if ended.is_empty() { none } else { Lengths.of(ended) },
  }
}
