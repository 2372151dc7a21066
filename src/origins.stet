// Traces each of one customer's notices back to the mail that it acknowledges.
import ./messages { Message }

// What a notice replies to, past any other notices that reply to something in turn.
pub data Origin {
  position: Size,
  depth: Size,  // 1 if the notice replies to that very mail
}

// By the notice's position. One that replies to nothing, or to a human answer, has none.
pub type Origins = Map<Size, Origin>

pub spec fn is_notice(messages: [Message], position: Size) -> Bool {
  position < messages.size and messages[position].kind is :notice(_)
}

// A notice replies to the nearest id in its headers that another message has. A reused id means the
// last mail that had it by then, or else the first, since clocks differ.
fn parents_of_notices(messages: [Message], positions: [Size]) -> Map<Size, Size> {
  claim every position, _ in result { is_notice(messages, position) }

  var by_id = Map<Text, Size>(), parents = Map<Size, Size>()
  for _, position in reverse positions {
    if messages[position].id is some(id) { by_id[id] = position }
  }

  for position in positions {
    message = messages[position]
    if message.kind is :notice(_)
        and message.parents.filter_map(id => by_id.get(id)).first_where(each => each != position)
          is some(parent)
        and messages[parent].kind is not :answer(_) {
      parents[position] = parent
    }

    if message.id is some(id) { by_id[id] = position }
  }

  parents
}

// The positions are oldest first.
pub fn trace_back(messages: [Message], positions: [Size]) -> Origins {
  claim every position, _ in result { is_notice(messages, position) }

  var untraced = parents_of_notices(messages, positions), origins: Origins = Map()
  for notice in untraced.keys() {
    invariant every position, _ in untraced { is_notice(messages, position) }
    invariant every position, _ in origins { is_notice(messages, position) }

    // Each link is only followed once, so notices that reply to each other can't stall a run.
    var chain = List<Size>(), top = notice
    while untraced.swap_remove(top) is some(parent) {
      invariant every position, _ in untraced { is_notice(messages, position) }
      invariant every position in chain { is_notice(messages, position) }

      chain.push(top)
      top = parent
    }

    var origin = origins.get(top) else Origin { position: top, depth: 0 }
    for _, position in reverse chain {
      origin.depth += 1
      origins[position] = origin
    }
  }

  origins
}
