// Writes samples as a WAV file: mono, 16-bit PCM.

pub const samples_per_second = 44_100

// A sample stops short of full scale, either way.
pub const max_sample = 32_766
pub type Sample = Int where -max_sample <= it <= max_sample

pub fn encode(samples: [Sample]) -> List<u8> {
  claim is_whole_wav(result, samples.size)
  claim every at, sample in samples { sample_in(result, at) == sample }

  var data = List<u8>()
  for at, sample in samples {
    invariant data.size == 2 * at

    data.put_le16(u16.wrap(sample))
  }

  header(data.size) + data
}

fn header(data_size: Size) -> List<u8> {
  claim result.size == 44 and is_header(result, data_size)

  var bytes = concat(["RIFF"])
  bytes.put_le32(u32(36 + data_size))
  bytes.extend("WAVEfmt ")
  bytes.put_le32(16)  // the size of the format, which follows
  bytes.put_le16(1)   // PCM
  bytes.put_le16(1)   // channels
  bytes.put_le32(samples_per_second)
  bytes.put_le32(2 * samples_per_second)  // bytes a second
  bytes.put_le16(2)                       // bytes in a sample
  bytes.put_le16(16)                      // bits in a sample
  bytes.extend("data")
  bytes.put_le32(u32(data_size))
  bytes
}

// Whether there's a header for this many samples, and then just the bytes that it promises.
pub spec fn is_whole_wav(wav: [u8], count: Int) -> Bool {
  wav.size == 44 + 2 * count and is_header(wav[..44], 2 * count)
}

spec fn is_header(bytes: [u8], data_size: Int) -> Bool {
  bytes.size == 44
    and appears_at(bytes, "RIFF".bytes, 0)
    and number_at(bytes, 4) == 36 + data_size
    and appears_at(bytes, "WAVEfmt ".bytes, 8)
    and appears_at(bytes, [16, 0, 0, 0, 1, 0, 1, 0], 16)
    and number_at(bytes, 24) == 44_100
    and number_at(bytes, 28) == 88_200
    and appears_at(bytes, [2, 0, 16, 0], 32)
    and appears_at(bytes, "data".bytes, 36)
    and number_at(bytes, 40) == data_size
}

// The sample that a player finds at this position.
pub spec fn sample_in(wav: [u8], at: Int) -> Int { signed_at(wav, 44 + 2 * at) }

spec fn unsigned_at(bytes: [u8], at: Int) -> Int {
  Int(bytes.get(at) else 0) + 256 * Int(bytes.get(at + 1) else 0)
}

spec fn signed_at(bytes: [u8], at: Int) -> Int {
  unsigned = unsigned_at(bytes, at)
  if unsigned < 32_768 { unsigned } else { unsigned - 65_536 }
}

spec fn number_at(bytes: [u8], at: Int) -> Int {
  unsigned_at(bytes, at) + 65_536 * unsigned_at(bytes, at + 2)
}
