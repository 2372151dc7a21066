// Carries what's known of a conversation's times, and of the filing, over to the entries.
part of ledger

proof fn counts_by_position(messages: [Message], count: Int, filing: Filing, entry: Entry) {
  require 0 <= count <= messages.size
  claim times_where(messages, count, position => filing.has_request(messages, entry.key, position))
      .count(at => entry.wait.covers(at))
    == range_list(0, count).count(position => entry.includes(messages, filing, position))
  decreases count

  if count > 0 { counts_by_position(messages, count - 1, filing, entry) }
}

proof fn from_times_to_messages(entry: Entry, times: Times, messages: [Message], filing: Filing) {
  require are_as_filed(times, messages, messages.size, filing, entry.key)
  require entry.wait.is_true_to(times)
    and entry.wait.counts_follow_ups(times)
    and entry.wait.has_first_notice(times)
  claim entry.lasts_until_next_answer(messages, filing)
  claim entry.has_first_notice(messages, filing)
  claim entry.counts_follow_ups(messages, filing)

  counts_by_position(messages, messages.size, filing, entry)
}

proof fn no_round_cuts_in(entry: Entry, messages: [Message], filing: Filing) {
  require filing.is_true_to(messages), entry.lasts_until_next_answer(messages, filing)
  claim entry.ends_before_later_rounds(messages, filing)
}

proof fn no_follow_up_gets_away(entry: Entry, messages: [Message], filing: Filing) {
  require filing.is_true_to(messages), entry.lasts_until_next_answer(messages, filing)
  claim entry.keeps_its_threads(messages, filing)
}

proof fn no_answer_gets_away(entry: Entry, messages: [Message], filing: Filing) {
  require filing.is_true_to(messages), entry.lasts_until_next_answer(messages, filing)
  claim entry.misses_no_answer(messages, filing)
}
