// Facts about whole rankings.
part of ranking

proof fn field_of_place(packing: Packing, words: [u64], ranking: [Candidate], place: Int) {
  spec per_word = packing.fields_per_word

  require packing.begins_with(words, ranking), place >= 0

  claim code_at(ranking, place)
    == if place / per_word < packing.word_count(ranking) {
      field(packing.width, words[place / per_word], place % per_word)
    } else {
      0
    }
}
