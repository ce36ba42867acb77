test "a value comes out of its slot as it went in" (value: Value) {
  var texts = Texts()
  word = pack(value, edit texts)
  match (value, unpack(word, value.kind(), texts)) {
    (:float(before), :float(after)) => expect after.bits() == before.bits()
    (before, after) => expect after == before
  }
}

// Stet has only one NaN, so that is the pattern to try.
test "a float keeps every bit, even if it's a NaN or a negative zero" {
  bits: u64 = each(0x8000_0000_0000_0000, 0x7ff8_0000_0000_0000, 0x7ff0_0000_0000_0000, 1)
  expect unpack_float(pack_float(F64.from_bits(bits))).bits() == bits
}

test "the last possible reference fits in a slot" {
  last = Object { index: 0xffff_ffff, generation: 0xffff_ffff }
  expect unpack_object(pack_object(last)) == last
}
