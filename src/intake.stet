// Collects the mail of all the exports, and keeps track of what can't be counted.
import ./desk { Desk }
import ./exports { Mail }
import ./messages { Message }
import ./schedule { Instant }

// Mail after a time that the user chose is simply left out. Mail from the future is a flaw.
pub type Cutoff = chosen(Instant) | now(Instant)

pub data Uncounted { place: Text, reason: Text, from: Text, subject: Text }

pub data Intake {
  desk: Desk,
  cutoff: Cutoff,
  messages: List<Message> = [],
  drafts: Int = 0,
  later: Int = 0,  // than a time that the user chose
  uncounted: List<Uncounted> = [],
}

pub fn Intake.new(desk: Desk, cutoff: Cutoff) -> Intake { Intake { desk, cutoff } }

spec fn Intake.total(self) -> Int { @messages.size + @drafts + @later + @uncounted.size }

fn Intake.set_aside(edit self, export: Str, mail: Mail, reason: Str) {
  @uncounted.push(Uncounted {
    place: "{export}, {mail.place}",
    reason,
    from: mail.from.first() else "-",
    subject: mail.header("subject") else "",
  })
}

pub fn Intake.add(edit self, export: Str, mail: Mail) {
  claim @total() == (old self).total() + 1

  match messages.read(mail, @desk) {
    :draft => @drafts += 1
    :unreadable(flaw) => @set_aside(export, mail, flaw.message)
    :message(message) => match @cutoff {
      :chosen(at) if message.at > at => @later += 1
      :now(at) if message.at > at => @set_aside(export, mail, "dated in the future")
      else => @messages.push(message)
    }
  }
}
