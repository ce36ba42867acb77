// Stet has only one NaN, so that is the pattern to try.
test "a float keeps every bit, even if it's a NaN or a negative zero" {
  bits: u64 = each(0x8000_0000_0000_0000, 0x7ff8_0000_0000_0000, 0x7ff0_0000_0000_0000, 1)
  expect unpack_float(pack_float(F64.from_bits(bits))).bits() == bits
}

test "any reference comes back from its id" (object: Object) {
  expect parse_id(object.id()) == object
}
