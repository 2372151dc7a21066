// Decides whether a message is a request, a human answer, an automatic notice or an internal
// forward. history.stet then finds the thank-yous among the requests.
import ./exports { Mail }
import ./wording { Prefix, Subject }

// Whole addresses, or domains such as "@desk.example", in lower case.
pub data Addresses { patterns: List<Text> = [] }

pub fn Addresses.has(self, address: Str) -> Bool {
  @patterns.any(each => address == each or (each.starts_with("@") and address.ends_with(each)))
}

pub data Policy {
  staff: Addresses,
  partners: Addresses = Addresses {},
  automatic_senders: Addresses = Addresses {},
  automatic_phrases: List<Text> = [],  // folded
}

pub fn Policy.is_customer(self, address: Str) -> Bool {
  not (@staff.has(address) or @partners.has(address) or @automatic_senders.has(address))
}

// Addresses are in lower case.
pub data Envelope {
  from: Text,
  reply_to: List<Text> = [],
  to: List<Text> = [],
  cc: List<Text> = [],
  prefix: Prefix? = none,
  is_automatic: Bool = false,
}

pub type Kind =
  | request(customer: Text)
  | answer(customers: List<Text>)
  | notice(customers: List<Text>)
  | forward
  | thanks(customer: Text)     // Only the mail that it replies to can tell this from a request.
  | dismissed(customer: Text)  // A request that a lead says needs no answer.

pub fn Kind.customers(self) -> List<Text> {
  match self {
    :request(customer) | :thanks(customer) | :dismissed(customer) => [customer]
    :answer(customers) | :notice(customers) => customers
    :forward => []
  }
}

pub fn Policy.kind_of(self, mail: Envelope) -> Kind {
  claim (result is :answer(_))
    == (@staff.has(mail.from) and not mail.is_automatic and mail.to.any(to => @is_customer(to)))
  claim if result is :answer(customers) {
    every to: Text { customers.has(to) == (mail.to.has(to) and @is_customer(to)) }
  }

  // A customer's own mail is never written off, and the desk is never owed an answer by itself.
  claim if @is_customer(mail.from) and not mail.is_automatic { result is :request(_) }
  claim if result is :request(customer) {
    @is_customer(customer) and (customer == mail.from or mail.reply_to.has(customer))
  }

  addressees = mail.to.filter(to => @is_customer(to))
  reply_to = mail.reply_to.first_where(address => @is_customer(address))
  if @is_customer(mail.from) {
    return if mail.is_automatic { :notice([]) } else { :request(reply_to else mail.from) }
  }

  // A contact form or a mailing list passes a request on under its own name.
  stays_inside = addressees.is_empty() and not mail.cc.any(cc => @is_customer(cc))
  if reply_to is some(customer) and stays_inside and mail.prefix != :forward {
    return :request(customer)
  }

  if mail.is_automatic { return :notice(addressees) }
  if @staff.has(mail.from) and not addressees.is_empty() { :answer(addressees) } else { :forward }
}

const robots: [Str; 6] = [
  "mailer-daemon", "postmaster", "noreply", "no-reply", "donotreply", "do-not-reply",
]

// Returns a header's value in lower case, without its parameters or comment.
fn keyword(mail: Mail, name: Str) -> Text? {
  (try mail.header(name)).cut(';').0.cut('(').0.trim().lower_ascii()
}

// "Precedence: list" isn't a mark, since a shared mailbox may add it to everything that it
// receives.
fn has_automatic_headers(mail: Mail) -> Bool {
  ["auto-submitted", "x-autoreply", "x-autorespond"].any(name => {
    keyword(mail, name) is some(value) and value != "no"
  })
    or keyword(mail, "precedence") is some("bulk" | "junk" | "auto_reply")
    or keyword(mail, "return-path") == "<>"
    or keyword(mail, "content-type") == "multipart/report"
}

pub fn Policy.is_automatic(self, mail: Mail, from: Str, subject: Subject, own_words: Str) -> Bool {
  // Customers repeat an acknowledgment's words, and a person's reply inherits its subject.
  has_stock_phrase = @staff.has(from) and @automatic_phrases.any(phrase => {
    own_words.contains(phrase) or subject.own_words.contains(phrase)
  })

  has_stock_phrase
    or has_automatic_headers(mail)
    or subject.prefix == :automatic
    or @automatic_senders.has(from)
    or robots.has(from.cut_last('@').0)
}
