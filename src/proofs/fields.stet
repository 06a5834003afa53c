// Facts about the fields of one word. Most are decided bit by bit, for each width in turn.
part of ranking

proof fn empty_word(width: Width) {
  claim every k in 0..payload_bits / width { field(width, empty, k) == 0 }
}

proof fn flag_is_no_field(width: Width, word: u64) {
  claim has_only_fields(width, word | continues) == has_only_fields(width, word)
  claim is_continued(word | continues)
  claim every k in 0..payload_bits / width {
    field(width, word | continues, k) == field(width, word, k)
  } by {
    cases width
  }
}

proof fn partly_filled(width: Width, word: u64, used: Int) {
  require 0 <= used <= payload_bits / width, word & ~ones(used * width) == 0
  claim has_only_fields(width, word) and not is_continued(word) by { cases width }
  claim every k in used..payload_bits / width { field(width, word, k) == 0 } by { cases width }
}

proof fn fill_field(width: Width, word: u64, used: Int, code: u64) {
  require 0 <= used < payload_bits / width, word & ~ones(used * width) == 0, code < 1 << width

  spec filled = word | (code <<% (used * width))
  claim filled & ~ones((used + 1) * width) == 0 by { cases width }
  claim every k in 0..used + 1 {
    field(width, filled, k) == if k == used { code } else { field(width, word, k) }
  } by {
    prove code & ones(width) == code
    partly_filled(width, word, used)
    field_of_both(width, word, code <<% (used * width), k)
    lone_field(width, code, used, k)
  }
}

proof fn field_of_both(width: Width, a: u64, b: u64, k: Int) {
  claim field(width, a | b, k) == field(width, a, k) | field(width, b, k)
  claim field(width, a ^ b, k) == field(width, a, k) ^ field(width, b, k)
}

proof fn lone_field(width: Width, code: u64, place: Int, k: Int) {
  require 0 <= place < payload_bits / width, 0 <= k < payload_bits / width
  claim field(width, (code & ones(width)) <<% (place * width), k)
      == if k == place { code & ones(width) } else { 0 } by {
    cases width
  }
}

proof fn same_fields(width: Width, a: u64, b: u64) {
  require has_only_fields(width, a), has_only_fields(width, b), is_continued(a) == is_continued(b)
  require every k in 0..payload_bits / width { field(width, a, k) == field(width, b, k) }
  claim a == b

  prove every k in 0..payload_bits / width { field(width, a ^ b, k) == 0 } by {
    field_of_both(width, a, b, k)
  }

  zero_fields(width, a ^ b, payload_bits / width)
  prove a == b by { cases width }
}

proof fn zero_fields(width: Width, word: u64, count: Int) {
  require 0 <= count <= payload_bits / width, every k in 0..count { field(width, word, k) == 0 }
  claim word & ones(count * width) == 0

  if count > 0 {
    zero_fields(width, word, count - 1)
    one_more_zero_field(width, word, count - 1)
  }
}

proof fn one_more_zero_field(width: Width, word: u64, k: Int) {
  require 0 <= k < payload_bits / width, word & ones(k * width) == 0, field(width, word, k) == 0
  claim word & ones((k + 1) * width) == 0 by { cases width }
}
