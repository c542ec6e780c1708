// The plain way to read a stream, which takes one word at a time. The decoder's claims say that it
// does the same as this.

import ./damage { Cause, Damage }
import ./dictionary { Dictionary, all_assigned, phrases_of }
import ./packing { Word, pair_size, unpacked, word_at, words_in }
import ./shapes { Shape }

part proofs/readings

// Whether whole words fill this many bytes, apart from at most four bits of padding.
internal spec fn is_possible_length(size: Int) -> Bool { size > 0 and size * 8 % 12 <= 4 }

// What a stream's word means. That depends only on its own twelve bits, and on whether it's the
// last.
internal spec fn phrase_at(dictionary: Dictionary, stream: [u8], index: Int) -> [Shape]? {
  if index < 0 or index >= words_in(stream.size) { return none }
  word = word_at(stream, index)
  is_closing = is_possible_length(stream.size) and index == words_in(stream.size) - 1
  if is_closing { dictionary.closing_phrase(word) } else { dictionary.phrase(word) }
}

internal spec fn phrases_before(dictionary: Dictionary, stream: [u8], count: Int) -> [Shape] {
  if count <= 0 { return [] }
  phrases_before(dictionary, stream, count - 1) + (phrase_at(dictionary, stream, count - 1) else [])
}

// A report for each unassigned word, at the place where its phrase would have been.
internal spec fn unassigned_before(dictionary: Dictionary, stream: [u8], count: Int) -> [Report] {
  if count <= 0 { return [] }
  earlier = unassigned_before(dictionary, stream, count - 1)
  if phrase_at(dictionary, stream, count - 1) is none {
    earlier
      + [(Cause.unassigned_word, count - 1, phrases_before(dictionary, stream, count - 1).size)]
  } else {
    earlier
  }
}

// A Damage's cause, word_index and position.
internal type Report = (Cause, Int, Int)

internal spec fn reports(damage: [Damage]) -> [Report] {
  damage.map(each => (each.cause, each.word_index, Int(each.position)))
}

// What has been decoded so far.
internal spec data Reading { observations: List<Shape> = [], reports: List<Report> = [] }

internal spec fn reading(observations: [Shape], damage: [Damage]) -> Reading {
  Reading { observations, reports: reports(damage) }
}

// Adds all the bytes that are left of a stream, which start with its word `first`.
internal spec fn Reading.ended(self, dictionary: Dictionary, bytes: [u8], first: Int) -> Reading {
  words = unpacked(bytes)
  if not is_possible_length(bytes.size) {
    return @after(dictionary, words, first).reporting(:incomplete_word, first + words.size)
  }

  last = words.size - 1
  @after(dictionary, words[..last], first)
    .then(dictionary.closing_phrase(words[last]), first + last)
}

// Adds some words that don't include the closing word. The first is word `first` of its stream.
internal spec fn Reading.after(self, dictionary: Dictionary, words: [Word], first: Int) -> Reading {
  claim result.observations == @observations + phrases_of(dictionary, words)

  last = words.last() else return self
  @after(dictionary, words[..words.size - 1], first)
    .then(dictionary.phrase(last), first + words.size - 1)
}

// Adds a word's phrase, or else a report that it has none.
internal spec fn Reading.then(self, phrase: [Shape]?, word_index: Int) -> Reading {
  shapes = phrase else return @reporting(:unassigned_word, word_index)
  Reading { ..self, observations: @observations + shapes }
}

internal spec fn Reading.reporting(self, cause: Cause, word_index: Int) -> Reading {
  Reading { ..self, reports: @reports + [(cause, word_index, @observations.size)] }
}
