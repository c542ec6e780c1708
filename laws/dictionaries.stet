// The law that lets both ends grow the same dictionary.

part of proved

// Frequencies in the same proportions give the same dictionary.
pub proof fn only_proportions_matter(balloon: Frequencies, ground: Frequencies) {
  require balloon != Frequencies {}, ground != Frequencies {}, balloon.is_in_proportion_to(ground)

  claim identical(Dictionary.new(balloon), Dictionary.new(ground))

  shapes.proportions_reduce_alike(balloon, ground)
}
