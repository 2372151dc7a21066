// Reads exported mail with Python's mailbox and email modules. exports.py answers the port. It only
// finds and decodes the mail, and leaves every judgment about a message to Stet.
import glue
import grants

// A header's name is in lower case, and its value is unfolded and decoded.
pub data Header { name: Text, value: Text }

pub data Mail {
  place: Text = "",  // where it is in the export, such as "message 12"
  headers: List<Header> = [],

  // These are bare addresses, as they were written.
  from: List<Text> = [],
  reply_to: List<Text> = [],
  to: List<Text> = [],
  cc: List<Text> = [],

  body: Text = "",               // as plain text, with no attachments
  has_attachment: Bool = false,  // or a picture

  mailbox_names: List<Text> = [],  // its mailbox's, and if that's a link, its target's too
  has_draft_flag: Bool = false,    // the "D" in a Maildir's file name
}

pub data Unreadable { reason: Text }

pub port Exports {
  // Visits each message of an mbox file, an .eml file, or a Maildir and all that is in it.
  each_mail(export: grants.Readable, visit: fn(Mail) fails glue.Stopped) within forever
    -> ok | failed(Unreadable)
}

// Returns the topmost header of that name.
pub fn Mail.header(self, name: Str) -> Str? {
  (try @headers.first_where(header => header.name == name)).value
}
