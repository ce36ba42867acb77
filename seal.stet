// The header of a save, which shows what the bytes are and that they're whole. It has a signature,
// the format's number, and the size and the CRC-32 of the body that follows, all little-endian.
//
// Anyone can work a checksum out, so a body that passes still can't be trusted.
import crc
import ./refusals { BadSave }

// This spells "outlive" and a zero byte.
const signature: u64 = 0x0065_7669_6c74_756f

const format: u32 = 1

const format_at = 8
const size_at = 12
const checksum_at = 20
const header_size = 24

internal fn seal(body: [u8]) -> List<u8> {
  var save = List<u8>()
  save.put_le64(signature)
  save.put_le32(format)
  save.put_le64(u64(body.size))
  save.put_le32(crc.crc32(0, body))
  save.extend(body)
  save
}

internal fn unseal(save: [u8]) -> [u8] fails BadSave {
  if save.le64(0) != signature { fail :not_a_save }
  if save.le32(format_at) is some(number) and number != format { fail :unknown_format }
  if save.size < header_size { fail :damaged }
  body = save[header_size..]
  if save.le64(size_at) != u64(body.size) { fail :damaged }
  if save.le32(checksum_at) != crc.crc32(0, body) { fail :damaged }
  body
}
