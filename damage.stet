// What the decoder reports of a word that it can't read.

// A word that yielded nothing. `word_index` counts the words before it in the stream, and
// `position` is where in `observations` its phrase is missing.
pub data Damage { cause: Cause, word_index: Int, position: Size }

// An incomplete word means that the stream has a length that no encoder writes.
pub type Cause = unassigned_word | incomplete_word

Damage is Shown {
  fn text(self) -> Text {
    problem = match @cause {
      :unassigned_word => "unassigned"
      :incomplete_word => "incomplete"
    }

    "word {@word_index} is {problem}, which leaves a gap at observation {@position}"
  }
}
