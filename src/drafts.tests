test "a mailbox holds drafts if that's the last word of its name" {
  expect is_drafts_mailbox(each("Drafts", ".INBOX.Drafts", "old_DRAFTS.MBOX", "المُسـودّات.mbox"))
  expect not is_drafts_mailbox(each("", "Overdrafts", "2drafts", "Drafts done", "Drafts (1).mbox"))
}

test "a mailbox that's reached by a link goes by either name" {
  expect is_draft(Mail { mailbox_names: each<List<Text>>(["Alias", "Drafts"], ["Drafts", "Old"]) })
  expect not is_draft(Mail { mailbox_names: ["Alias", "Sent"] })
}
