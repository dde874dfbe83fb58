// What must hold of a release that a weekend may have moved.
part of rulebook

// States a rule: the move never makes a date later, more than two days earlier, or earlier than
// sentencing.
pub proof fn release_moves_little(facts: Facts, sequences: [Sequence]) {
  spec (release, moved) = (facts.release(sequences), facts.final_release(sequences, true))
  claim release - 2 <= moved <= release and moved >= facts.sentencing
  claim facts.final_release(sequences, false) == release
}

proof fn sequence_outlasts_minimum(facts: Facts, sequence: Sequence, at: Int, count: Int) {
  require 0 <= at < count <= sentences(sequence).size
  decreases count

  spec start = facts.opening(sequence, at).day
  spec end = minimum_end(sentences(sequence)[at], start)
  claim end <= facts.opening(sequence, count).day
  claim end == start or end - 1 <= facts.last_minimum_day(sequence, count)

  if at < count - 1 { sequence_outlasts_minimum(facts, sequence, at, count - 1) }
}

// States a rule: weekend credit cuts no sentence's minimum, wherever in the offer that sentence is.
pub proof fn release_outlasts_minimum(
  facts: Facts,
  sequences: [Sequence],
  moves: Bool,
  number: Int,
  at: Int,
) {
  require 0 <= number < sequences.size, 0 <= at < sentences(sequences[number]).size
  decreases sequences.size

  spec start = facts.opening(sequences[number], at).day
  spec end = minimum_end(sentences(sequences[number])[at], start)
  claim end == start or end - 1 <= min(facts.release(sequences), facts.held_through(sequences))
  claim end == start or end - 1 <= facts.final_release(sequences, moves)

  last = sequences.size - 1
  if number < last {
    release_outlasts_minimum(facts, sequences[..last], moves, number, at)
  } else {
    sequence_outlasts_minimum(facts, sequences[last], at, sentences(sequences[last]).size)
  }
}
