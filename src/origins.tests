import ./samples { answer, notice, request }

// Returns each message's origin and depth, with "-" for none.
fn traced(messages: [Message]) -> Text {
  positions = List.filled_by(messages.size, i => Size(i))
  found = trace_back(messages, positions)
  positions.map(each => found.get(each).map(it => "{it.position}/{it.depth}") else "-").join(" ")
}

test "a notice is traced through other notices, whichever comes first" {
  expect traced([
    notice(0, "Assigned", parent: 2),
    request(1, "Cold"),
    Message { ..notice(2, "Opened"), parents: ["ticket", "1"] },
    notice(3, "Updated", parent: 0),
    answer(4, "Sorry", parent: 3),
    Message { ..notice(5, "Closed"), parents: ["4", "1"] },
    notice(6, "Survey", parent: 5),
  ]) == "1/2 - 1/1 1/3 - - 5/1"
}

test "a reused id means the last mail that had it, and never the notice itself" {
  expect traced([
    Message { ..notice(0, "Opened", parent: 0), id: "0" },
    request(1, "Cold"),
    Message { ..request(2, "Late"), id: "1" },
    Message { ..notice(3, "Opened", parent: 1), id: "1" },
  ]) == "- - - 2/1"
}

expect traced([notice(0, "Opened", parent: 1), notice(1, "Assigned", parent: 0)]) == "0/2 0/1"
