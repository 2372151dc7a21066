// Traces each of one customer's notices back to the mail that it acknowledges.
import ./messages { Message }

// What a notice replies to, past any other notices that reply to something in turn.
pub data Origin {
  position: Size,
  depth: Size,  // 1 if the notice replies to that very mail
}

// By the notice's position. One that replies to nothing, or to a human answer, has none.
pub type Origins = Map<Size, Origin>

// A notice replies to the nearest id in its headers that another message has. A reused id means the
// last mail that had it by then, or else the first, since clocks differ.
fn parents_of_notices(messages: [Message], positions: [Size]) -> Map<Size, Size> {
  var by_id = Map<Text, Size>(), parents = Map<Size, Size>()
  for _, position in reverse positions {
    if messages[position].id is some(id) { by_id[id] = position }
  }

  for position in positions {
    message = messages[position]
    if message.kind is :notice(_)
        and message.parents.filter_map(id => by_id.get(id)).first_where(each => each != position)
          is some(parent)
        and messages[parent].kind is not :answer(_) {
      parents[position] = parent
    }

    if message.id is some(id) { by_id[id] = position }
  }

  parents
}

// The positions are oldest first.
pub fn trace_back(messages: [Message], positions: [Size]) -> Origins {
  var untraced = parents_of_notices(messages, positions), origins: Origins = Map()
  for notice in untraced.keys() {
    // Each link is only followed once, so notices that reply to each other can't stall a run.
    var chain = List<Size>(), top = notice
    while untraced.swap_remove(top) is some(parent) {
      chain.push(top)
      top = parent
    }

    var origin = origins.get(top) else Origin { position: top, depth: 0 }
    for _, position in reverse chain {
      origin.depth += 1
      origins[position] = origin
    }
  }

  origins
}
