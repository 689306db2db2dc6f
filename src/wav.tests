import random
import ./wav_files { Wav, filler }

fn length_of(bytes: [u8], piece_size: Size = 1 << 20) -> Int? {
  var meter = Meter(), header_only = Meter()
  for piece in bytes.chunks(piece_size) {
    meter.add(piece)
    meter.add([])
    if not header_only.is_past_header() { header_only.add(piece) }
  }

  expect header_only.length_ms(bytes.size) == meter.length_ms(bytes.size)
  meter.length_ms(bytes.size)
}

// One second of audio, with the bytes at `at` replaced.
fn altered(at: Size, bytes: [u8], is_extensible: Bool = false) -> List<u8> {
  whole = Wav { frames: 8_000, is_extensible }.bytes()
  concat([whole[..at], bytes, whole[at + bytes.size..]])
}

test "a WAV's length doesn't depend on the pieces that it arrives in" (seed: u64) {
  var rng = random.new(seed)
  sample = wav_files.sample(edit rng)
  for piece_size in [1, 2 + rng.below(50), 1 << 20] {
    expect length_of(sample.bytes, piece_size) == sample.length_ms
  }
}

test "compressed audio has no length" {
  wav = Wav { frames: 8_000, encoding: each(2, 6, 7, 0x55), is_extensible: each(false, true) }
  expect length_of(wav.bytes()) is none
}

test "a header that can't be read gives no length" {
  expect length_of(altered(0, "RIFE")) is none and length_of(altered(8, "AVI ")) is none
  expect length_of(altered(12, "junk")) is none and length_of(altered(36, "junk")) is none
  expect length_of(altered(59, [0], is_extensible: true)) is none  // another GUID

  // The size of the format, the channels, the rate, the size of a block and the bits.
  for at in [16, 22, 24, 32, 34] { expect length_of(altered(at, [0, 0])) is none }

  header = Wav { frames: 0 }.bytes()
  for size in 0..header.size { expect length_of(header[..size]) is none }
  expect length_of(header) == 0
}

test "a wrong size or rate of bytes elsewhere in the header doesn't hide any audio" {
  // The size of the file, the bytes per second and the size of a block.
  for at in [4, 28, 32] {
    for wrong in [[1, 0], [0xFF, 0xFF]] {
      expect length_of(altered(at, [u8(wrong[0]), u8(wrong[1])])) == 1_000
    }
  }

  expect length_of(altered(40, [0xFF; 4])) == 1_000  // as when it was written to a pipe
}

test "24-bit samples may be stored in 4 bytes" {
  expect length_of(altered(32, [4, 0, 24, 0])) == 500
}

test "audio whose size was never written runs to the end of the file" {
  expect length_of(altered(40, [0; 4]), each(1, 1 << 20)) == 1_000
}

test "a crashed recorder's WAV is as long as its samples, whatever they are" (samples: List<u8>) {
  wav = Wav { frames: 0, rate: 1_000, bits: 8, container: each(wav_files.Container.all) }
  expect length_of(wav.crashed(samples), each(1, 1 << 20)) == samples.size
}

test "all that follows empty audio counts as audio, even the format" {
  expect length_of(Wav { frames: 0, after: [filler("LIST", 15_992)] }.bytes()) == 1_000
  expect length_of(Wav { frames: 0, rate: 1, has_format_last: true }.bytes()) == 12_000
}

test "no damage to a header makes it panic" (seed: u64, damage: List<(u8, u8)>) {
  var rng = random.new(seed), bytes = wav_files.sample(edit rng).bytes
  for (at, byte) in damage { bytes[Int(at) % min(bytes.size, 100)] = byte }
  expect length_of(bytes, 7) == length_of(bytes)
}
