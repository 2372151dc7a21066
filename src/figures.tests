expect Lengths.of([100, 1, 4]) == Lengths { typical: 4, average: 35, longest: 100 }
expect Lengths.of([100, 1, 4, 7]) == Lengths { typical: 5, average: 28, longest: 100 }

test "unanswered waits are counted, and aren't averaged as zeros" {
  figures = Figures.of([none, 30, none])
  expect figures.answered == 1 and figures.unanswered == 2 and figures.lengths?.average == 30
  expect Figures.of([none]).lengths is none
}

test "an earlier wait only counts if it hasn't ended" {
  expect Figures.of([none, 30], earlier: [500, none]) == Figures.of([none, 30, none])
}

test "no more than half the waits are on either side of the typical one" (
  first: u16,
  rest: List<u16>,
) {
  minutes = (rest + [first]).map(each => Size(each))
  typical = Lengths.of(minutes).typical
  expect 2 * minutes.count(each => each < typical) <= minutes.size
  expect 2 * minutes.count(each => each > typical) <= minutes.size
}
