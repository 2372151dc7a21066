// Tells a draft, which was never sent, by any of the ways that mail programs mark one.
import unicode
import ./exports { Mail }
import ./wording

fn is_letter_or_number(c: Char) -> Bool {
  unicode.is_letter(c) or unicode.category(c).label.starts_with("N")
}

// Goes by the last word of the name, as in ".INBOX.Drafts" or "Drafts.mbox".
fn is_drafts_mailbox(name: Str) -> Bool {
  plain = wording.without_ornaments(unicode.lower(name).trim_suffix(".mbox"))
  unicode.split_where(plain, c => not is_letter_or_number(c)).last() is some("drafts" | "المسودات")
}

fn is_drafts_label(label: Str) -> Bool {
  label.trim() is "Draft" | "Drafts" or wording.fold(label) == "المسودات"
}

pub fn is_draft(mail: Mail) -> Bool {
  labels = mail.header("x-gmail-labels") else ""
  mail.has_draft_flag
    or mail.mailbox_names.any(name => is_drafts_mailbox(name))
    or labels.split(',').any(label => is_drafts_label(label))
    or (mail.header("x-status") else "").has('T')
    or mail.header("x-mozilla-draft-info") is not none
    or mail.header("x-unsent") == "1"
}
