// However a desk acknowledges a request, a reply to the acknowledgment never restarts the clock.
import ./ledger
import ./messages { Message }
import ./samples { cairo, notice, request }
import ./schedule { Instant }

type Pick = Int where 0 <= it < 3
type Parent = nothing | the_request | the_last_notice
type Wording = stock(Pick) | echo | echo_of_older(Pick) | ticket(is_an_order_too: Bool)

// One that has links may be dated before its request, by a slow clock.
data Ack { parent: Parent, wording: Wording, delay: Pick, is_early: Bool }

// The first request for an order is fresh, or else replies to the last one under a new subject.
data Asking { order: Pick, is_fresh: Bool, has_references: Bool, acks: List<Ack> }

// An order's first request, and how many more there are.
data Story { first: Message, follow_ups: Int = 0 }

fn reply_to(parent: Message, mail: Message, has_references: Bool) -> Message {
  id = parent.id else panic("every mail here has one")
  Message { ..mail, parents: if has_references { [id] + parent.parents } else { [id] } }
}

// The ranks shuffle the mail of each second, as an export may.
fn check_askings(askings: [Asking], ranks: [u8]) {
  var mails = List<Message>(), stories = Map<Text, Story>(), last: Message? = none
  for i, asking in askings {
    (now, order) = (Instant(100 * (i + 1)), "{1111 * (asking.order + 1)}")
    asked = if stories.get(order) is some(story) {
      reply_to(story.first, request(now, "Hello?"), asking.has_references)
    } else if last is some(other) and not asking.is_fresh {
      reply_to(other, request(now, "Order {order}"), asking.has_references)
    } else {
      request(now, "Problem {i}", body: "order {order}")
    }

    stories.get_or_insert(order, Story { first: asked, follow_ups: -1 }).follow_ups += 1
    mails.push(asked)
    last = asked
    var latest = (asked, order)  // with the order that it's about
    var clock = now
    for ack in asking.acks.first_items(4) {
      older = stories.keys()
      about = match (ack.parent, ack.wording) {
        (:nothing, :echo_of_older(pick)) => older[pick % older.size]
        (:the_last_notice, _) => latest.1
        else => order
      }

      edit story = stories.get(about) else panic("that's its key")
      subject = match ack.wording {
        :stock(pick) => copy ["Ticket received", "Ticket assigned", ""][pick]
        :ticket(is_an_order_too) if ack.parent == :the_request => {
          "Order {if is_an_order_too { older[0] } else { "7788" }} was opened"
        }
        :echo if about == order => "Re: {asked.subject}"
        else => "Re: {story.first.subject}"
      }

      clock += ack.delay
      dated = if ack.is_early and ack.parent != :nothing { clock - 10 } else { clock }
      unlinked = Message { ..notice(dated, subject), id: "notice {mails.size}" }
      sent = match ack.parent {
        :nothing => unlinked
        :the_request => reply_to(asked, unlinked, asking.has_references)
        :the_last_notice => reply_to(latest.0, unlinked, asking.has_references)
      }

      chase = request(10_000 + mails.size, "Re: {subject}")
      mails.append([sent, reply_to(sent, chase, asking.has_references)])
      latest = (sent, about)
      story.follow_ups += 1
    }
  }

  exported = List
    .filled_by(mails.size, i => i)
    .sorted_by(i => (mails[i].at, ranks.get(i % (ranks.size + 1)) else 0))
    .map(i => mails[i])
  found = ledger.entries(exported, cairo(), 20_000).sorted_by(entry => entry.wait.since)
  expect found.map(
    each => "{each.key.matter.order else "-"} {each.wait.since} {each.wait.follow_ups}"
  ) == stories.map((order, story) => "{order} {story.first.at} {story.follow_ups}")
}

test "each order has one wait, whichever acknowledgments the customer replies to" (
  askings: List<Asking>,
  ranks: List<u8>,
) {
  check_askings(askings.first_items(8), ranks)
}
