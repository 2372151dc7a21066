// Sums up a set of waits.

// In whole minutes, rounded down. The typical wait is the median.
pub data Lengths { typical: Int, average: Int, longest: Int }

// Only this module can make one, so there's no average without a count of those left out of it.
pub type Figures {
  pub readonly answered: Size,
  pub readonly unanswered: Size,
  pub readonly lengths: Lengths?,
}

fn Lengths.of(minutes: [Size]) -> Lengths {
  require not minutes.is_empty()
  claim minutes.has(result.longest) and minutes.all(each => each <= result.longest)
  claim result.average == minutes.sum() / minutes.size

  sorted = minutes.sorted()
  Lengths {
    typical: (sorted[(sorted.size - 1) / 2] + sorted[sorted.size / 2]) / 2,
    average: minutes.sum() / minutes.size,
    longest: sorted[sorted.size - 1],
  }
}

// Takes each wait's minutes, or none for one that hasn't ended.
pub fn Figures.of(waits: [Size?]) -> Figures {
  claim result.unanswered == waits.count(wait => wait is none)
  claim result.answered + result.unanswered == waits.size
  claim (result.lengths is none) == (result.answered == 0)

  ended = waits.filter_map(wait => wait)
  Figures {
    answered: ended.size,
    unanswered: waits.size - ended.size,
    lengths: if ended.is_empty() { none } else { Lengths.of(ended) },
  }
}
