// Writes WAV files for tests.

pub data Wav {
  frames: Size,
  rate: Size = 8_000,
  channels: Size = 1,
  bits: Size = 16,
  encoding: Size = 1,  // 1 is integers, and 3 is floating point.
  is_extensible: Bool = false,
  before: List<Chunk> = [],
  after: List<Chunk> = [],
}

pub data Chunk { name: Text, body: List<u8> }

pub fn filler(name: Str, size: Size) -> Chunk { Chunk { name, body: List.filled(size, u8(7)) } }

pub fn Wav.frame_bytes(self) -> Size { @channels * @bits.ceil_div(8) }

pub fn Wav.bytes(self) -> List<u8> {
  var chunks: List<Chunk> = [Chunk { name: "fmt ", body: @format() }]
  chunks += @before
  chunks.push(filler("data", @frames * @frame_bytes()))
  chunks += @after

  var body = copy "WAVE".bytes
  for chunk in chunks {
    body += concat([chunk.name, @number(chunk.body.size, 4), chunk.body])
    if chunk.body.size % 2 == 1 { body.push(0) }
  }

  concat(["RIFF", @number(body.size, 4), body])
}

fn Wav.format(self) -> List<u8> {
  plain = concat([
    @number(if @is_extensible { 0xFFFE } else { @encoding }, 2),
    @number(@channels, 2),
    @number(@rate, 4),
    @number(@rate * @frame_bytes(), 4),
    @number(@frame_bytes(), 2),
    @number(if @is_extensible { @bits.round_up(8) } else { @bits }, 2),
  ])
  if not @is_extensible { return plain }

  guid_end: List<u8> = [0x80, 0, 0, 0xAA, 0, 0x38, 0x9B, 0x71]
  guid = concat([@number(@encoding, 4), @number(0, 2), @number(0x10, 2), guid_end])
  concat([plain, @number(22, 2), @number(@bits, 2), @number(0, 4), guid])
}

fn Wav.number(self, value: Size, width: Size) -> List<u8> {
  List.filled_by(width, i => u8.wrap(value >> (8 * i)))
}
