// The header of a save, which shows what the bytes are and that they're whole. It has a signature,
// the format's number, and the size and the CRC-32 of the body that follows, all little-endian.
//
// Anyone can work a checksum out, so a body that passes still can't be trusted.
import crc
import ./refusals { BadSave }

// This spells "outlive" and a zero byte.
const signature: u64 = 0x0065_7669_6c74_756f

// Any change to what's saved needs a new number, or earlier versions will call the save damaged.
// The second format says which mods have been used, as the later saves of the first one did
// already.
const first_format: u32 = 1
const format: u32 = 2

const format_at = 8
const size_at = 12
const checksum_at = 20
const header_size = 24

// Each format has its own, or changing the one byte of a save's number would go unnoticed.
fn checksum(number: u32, body_crc: u32) -> u32 { body_crc +% (number -% first_format) }

internal spec fn is_sealed(save: [u8]) -> Bool {
  save.size >= header_size
    and save.le64(0) == signature
    and save.le32(format_at) is some(number)
    and first_format <= number <= format
    and save.le64(size_at) is some(size)
    and size == save.size - header_size
    and save.le32(checksum_at) == checksum(number, crc.crc32_of(0, save[header_size..]))
}

internal fn seal(body: [u8]) -> List<u8> {
  claim is_sealed(result) and result[header_size..] == body

  var save = List<u8>()
  save.put_le64(signature)
  save.put_le32(format)
  save.put_le64(u64(body.size))
  save.put_le32(checksum(format, crc.crc32(0, body)))
  save.extend(body)
  save
}

internal fn unseal(save: [u8]) -> [u8] fails BadSave {
  claim succeeds == is_sealed(save)
  claim if succeeds { result == save[header_size..] }

  if save.le64(0) != signature { fail :not_a_save }
  number = save.le32(format_at) else fail :damaged
  if not first_format <= number <= format { fail :unknown_format }
  if save.size < header_size { fail :damaged }
  body = save[header_size..]
  if save.le64(size_at) != u64(body.size) { fail :damaged }
  if save.le32(checksum_at) != checksum(number, crc.crc32(0, body)) { fail :damaged }
  body
}

// A save that's cut short, or has bytes added at its end, is no longer sealed.
internal proof fn size_is_sealed(shorter: [u8], longer: [u8]) {
  require shorter.is_prefix_of(longer), shorter.size < longer.size
  claim not (is_sealed(shorter) and is_sealed(longer))
}

internal proof fn each_byte_is_sealed(save: [u8], at: Size, byte: u8) {
  require is_sealed(save), at < save.size, byte != save[at]
  claim not is_sealed(save.with_item_at(at, byte))

  if at >= header_size {
    crc.crc32_shows_change(0, save[header_size..], at - header_size, byte)
  }
}
