// Writes WAV files for tests.
import random

// RIFX is big-endian, and the last two keep their sizes in a "ds64" chunk.
pub table Container | magic: Str {
  riff              | "RIFF"
  rifx              | "RIFX"
  rf64              | "RF64"
  bw64              | "BW64"
}

pub data Wav {
  frames: Size,
  rate: Size = 8_000,
  channels: Size = 1,
  bits: Size = 16,
  encoding: Size = 1,  // 1 is integers, and 3 is floating point.
  is_extensible: Bool = false,
  container: Container = :riff,
  has_format_last: Bool = false,
  before: List<Chunk> = [],
  after: List<Chunk> = [],
}

pub data Chunk { name: Text, body: List<u8> }

pub fn filler(name: Str, size: Size) -> Chunk { Chunk { name, body: List.filled(size, u8(7)) } }

pub fn eight_bit(frames: Size) -> Wav { Wav { frames, bits: 8 } }

// A plain WAV, for a test that cares only how long it is.
pub fn wav_of(length_ms: Size) -> List<u8> { eight_bit(length_ms * 8).bytes() }

pub fn Wav.frame_bytes(self) -> Size { @channels * @bits.ceil_div(8) }

pub fn Wav.bytes(self) -> List<u8> {
  audio = filler("data", @frames * @frame_bytes())
  format = Chunk { name: "fmt ", body: @format() }
  has_long_sizes = @container is :rf64 | :bw64
  var chunks = List<Chunk>()
  if has_long_sizes {
    sizes = concat([@number(0, 8), @number(audio.body.size, 8), @number(@frames, 8), @number(0, 4)])
    chunks.push(Chunk { name: "ds64", body: sizes })
  }

  chunks += @before
  chunks.extend(if @has_format_last { [audio, format] } else { [format, audio] })
  chunks += @after

  var body = copy "WAVE".bytes
  for chunk in chunks {
    size = if has_long_sizes and chunk.name == "data" { 0xFFFF_FFFF } else { chunk.body.size }
    body += concat([chunk.name, @number(size, 4), chunk.body])
    if chunk.body.size % 2 == 1 { body.push(0) }
  }

  concat([@container.magic, @number(if has_long_sizes { 0xFFFF_FFFF } else { body.size }, 4), body])
}

// As a recorder leaves it when it crashes, with the sizes that it wrote before there was any audio.
pub fn Wav.crashed(self, samples: [u8]) -> List<u8> {
  concat([Wav { ..self, frames: 0, after: [] }.bytes(), samples])
}

pub fn Wav.format(self) -> List<u8> {
  plain = concat([
    @number(if @is_extensible { 0xFFFE } else { @encoding }, 2),
    @number(@channels, 2),
    @number(@rate, 4),
    @number(@rate * @frame_bytes(), 4),
    @number(@frame_bytes(), 2),
    @number(if @is_extensible { @bits.round_up(8) } else { @bits }, 2),
  ])
  if not @is_extensible { return plain }

  guid_end: List<u8> = [0x80, 0, 0, 0xAA, 0, 0x38, 0x9B, 0x71]
  guid = concat([@number(@encoding, 4), @number(0, 2), @number(0x10, 2), guid_end])
  concat([plain, @number(22, 2), @number(@bits, 2), @number(0, 4), guid])
}

fn Wav.number(self, value: Size, width: Size) -> List<u8> {
  lowest_first = List.filled_by(width, i => u8.wrap(value >> (8 * i)))
  if @container is :rifx { lowest_first.reversed() } else { lowest_first }
}

pub data Sample { bytes: List<u8>, length_ms: Int }

// An uncompressed WAV of any kind. It may be whole, cut off at any byte of its audio, or left by a
// recorder that crashed.
pub fn sample(edit rng: random.Rng) -> Sample {
  is_float = rng.below(3) == 0
  wav = Wav {
    frames: if rng.below(10) == 0 { 0 } else { rng.below(1_000) },
    rate: [1, 999, 8_000, 11_025, 44_100, 96_000][rng.below(6)],
    channels: 1 + rng.below(6),
    bits: if is_float { [32, 64][rng.below(2)] } else { [8, 12, 16, 20, 24, 32][rng.below(6)] },
    encoding: if is_float { 3 } else { 1 },
    is_extensible: rng.below(2) == 0,
    container: Container.all[rng.below(4)],
    has_format_last: rng.below(5) == 0,
    before: metadata(edit rng),
    after: metadata(edit rng),
  }

  (whole, audio_size) = (wav.bytes(), wav.frames * wav.frame_bytes())
  up_to_audio = Wav { ..wav, frames: 0, has_format_last: false, after: [] }.bytes().size
  audio_at = up_to_audio - if wav.has_format_last { 8 + wav.format().size } else { 0 }
  match if wav.has_format_last { 0 } else { rng.below(4) } {
    0 | 1 => wav.sample(whole, if audio_size == 0 { whole.size - audio_at } else { audio_size })
    2 => {
      kept = rng.below(audio_size + 1)
      wav.sample(whole[..audio_at + kept], kept)
    }
    else => {
      samples = misleading_samples(edit rng)
      wav.sample(wav.crashed(samples), samples.size)
    }
  }
}

fn Wav.sample(self, bytes: [u8], audio_size: Size) -> Sample {
  Sample { bytes, length_ms: audio_size / @frame_bytes() * 1_000 / @rate }
}

// Sound may be any bytes at all: noise, text, or chunks with the right names and sizes.
fn misleading_samples(edit rng: random.Rng) -> List<u8> {
  size = rng.below([9, 5_000][rng.below(2)])
  match rng.below(3) {
    0 => List.filled_by(size, _ => u8(rng.below(256)))
    1 => List.filled_by(size, _ => u8(32 + rng.below(95)))
    else => copy Wav {
      frames: size,
      rate: 192_000,
      has_format_last: rng.below(2) == 0,
      before: metadata(edit rng),
    }.bytes()[12..]
  }
}

// Some of it has a whole WAV inside, to mislead a reader that searches for the chunks' names.
fn metadata(edit rng: random.Rng) -> List<Chunk> {
  List.filled_by(rng.below(3), _ => match rng.below(3) {
    0 => filler("JUNK", rng.below(3))
    1 => filler("bext", rng.below(70_000))
    else => Chunk { name: "LIST", body: Wav { frames: 3, rate: 1 }.bytes() }
  })
}
