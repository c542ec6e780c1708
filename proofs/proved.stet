// The inductions behind the laws.

part of proved

proof fn intact_words_are_kept(dictionary: Dictionary, sent: [u8], received: [u8], count: Int) {
  require received.size == sent.size <= 1 << 48, 0 <= count <= words_in(sent.size)
  decreases count

  claim phrases_before(dictionary, received, count)
    == kept_before(dictionary, sent, received, count)
  claim if unassigned_before(dictionary, sent, count).size == 0 {
    every report in unassigned_before(dictionary, received, count) {
      not is_intact(sent, received, report.1)
    }
  }

  if count > 0 {
    intact_words_are_kept(dictionary, sent, received, count - 1)
    if is_intact(sent, received, count - 1) {
      flips_spoil_only_their_words(dictionary, sent, received, count - 1)
    }
  }
}
