// Why `Packing.pack_bytes` is right.
part of ranking

spec fn gathered(width: Width, low: u64, high: u64, count: Int) -> u64 {
  mask = byte_fields_of(width)
  (simd.extract_bits(low, mask) | (simd.extract_bits(high, mask) <<% (8 * width)))
    & ones(count * width)
}

spec fn byte_of(word: u64, k: Int) -> u64 { (word >> (8 * k.clamp(0, 7))) & 0xff }

proof fn gathered_field(width: Width, low: u64, high: u64, count: Int, k: Int) {
  require width <= 7, 0 <= k < count <= min(payload_bits / width, 16)
  claim field(width, gathered(width, low, high, count), k)
    == (if k < 8 { byte_of(low, k) } else { byte_of(high, k - 8) }) & ones(width)
}

proof fn loaded_byte(bytes: [u8], at: Int, k: Int) {
  require 0 <= at, at + 8 <= bytes.size, 0 <= k < 8
  claim byte_of(bytes.load_le64(at), k) == bytes[at + k]
}

proof fn gathered_codes(packing: Packing, bytes: [u8], at: Size, ranking: [Candidate], word: u64) {
  spec width = packing.width

  require packing.are_codes_of(bytes, at, ranking), ranking.size <= packing.fields_per_word
  require at + 16 <= bytes.size
  require word == gathered(width, bytes.load_le64(at), bytes.load_le64(at + 8), ranking.size)

  claim packing.is_short(word, ranking)

  // Where a word has room for more than the 16 bytes, there are fewer candidates.
  pigeonhole_in_range(ranking, each => each, 0, (1 << width) - 1)
  prove ranking.size <= 16
  partly_filled(width, word, ranking.size)
  prove every k in 0..ranking.size { field(width, word, k) == ranking[k] + 1 } by {
    gathered_field(width, bytes.load_le64(at), bytes.load_le64(at + 8), ranking.size, k)
    if k < 8 { loaded_byte(bytes, at, k) } else { loaded_byte(bytes, at + 8, k - 8) }
    narrow_code(width, bytes[at + k])
  }
}

proof fn narrow_code(width: Width, byte: u8) {
  require width <= 7, byte & 0x7f < 1 << width
  claim u64(byte) & ones(width) == byte & 0x7f
}
