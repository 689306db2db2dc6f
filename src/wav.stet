// Measures an uncompressed WAV as its bytes arrive, without keeping them.
//
// A WAV is a 12-byte header and then chunks, each with a name, a size and a body that's padded to
// an even length. The "fmt " chunk says how the samples are stored, and the "data" chunk has them.

const integer_samples = 1
const float_samples = 3
const extensible = 0xFFFE  // The real encoding is then at the start of a GUID, with this end.
const guid_end: [u8; 8] = [0x80, 0, 0, 0xAA, 0, 0x38, 0x9B, 0x71]

// An RF64 file gives this as its audio's size, and the real one in a "ds64" chunk.
const largest_size = 0xFFFF_FFFF

type Positive = Int where it > 0
data Format { frames_per_second: Positive, frame_bytes: Positive }
data Extent { at: Size, size: Size }

// A few bytes that have to be read. The next chunk's header is at `next_at`.
data Part { kind: PartKind, at: Size, size: Size, next_at: Size }
type PartKind = file_header | chunk_header | format | long_sizes

// `held` is as much of `wanted` as has arrived.
pub type Meter {
  size: Size = 0,
  wanted: Part? = Part { kind: :file_header, at: 0, size: 12, next_at: 12 },
  held: List<u8> = [],
  is_big_endian: Bool = false,
  long_audio_size: u32? = none,
  format: Format? = none,
  audio: Extent? = none,
}

pub fn Meter.new() -> Meter { Meter {} }

// Takes the file's next bytes.
pub fn Meter.add(edit self, bytes: [u8]) {
  start = @size
  @size += bytes.size
  while @wanted is some(part) and part.at + @held.size < @size {
    @held.extend(bytes[part.at + @held.size - start..min(part.at + part.size, @size) - start])
    if @held.size < part.size { return }
    @wanted = @read(part)
    @held.clear()
  }
}

// Once this is true, all that matters of the rest of the file is its size.
pub fn Meter.is_past_header(self) -> Bool { @wanted is none }

// How long the audio plays for, rounded down. It's none unless this is an uncompressed WAV whose
// header can be read. The meter needs all of the file, or enough to be past its header.
pub fn Meter.length_ms(self, file_size: Size) -> Int? {
  (format, audio) = (try @format, try @audio)
  frames = min(audio.size, file_size - audio.at) / format.frame_bytes
  frames * 1_000 / format.frames_per_second
}

// Reads the part that's held, and returns the next one that's needed.
fn Meter.read(edit self, part: Part) -> Part? {
  match part.kind {
    :file_header => {
      is_wav =
        @held[..4].utf8() is some("RIFF" | "RIFX" | "RF64" | "BW64") and @held.ends_with("WAVE")
      if not is_wav { return none }
      @is_big_endian = @held.starts_with("RIFX")
    }
    :chunk_header => return @read_chunk_header(part.next_at)
    :format => @format = try @read_format()
    :long_sizes => @long_audio_size = u32.of(try @held.le64(8))
  }

  @header_at(part.next_at)
}

fn Meter.read_chunk_header(edit self, at: Size) -> Part? {
  var size = try @number32(4)
  if @held.starts_with("data") and @audio is none {
    if size == largest_size and @long_audio_size is some(long_size) { size = long_size }

    // A recorder that crashed never wrote the audio's size, and players go on to the file's end.
    // Its samples may look like anything, so an empty WAV's metadata can't be told from them.
    @audio = Extent { at, size: if size == 0 { largest_size } else { size } }
  }

  next_at = at + size + size % 2
  if size >= 16 and @held.starts_with("fmt ") and @format is none {
    Part { kind: :format, at, size: min(size, 40), next_at }
  } else if size >= 16 and @held.starts_with("ds64") {
    Part { kind: :long_sizes, at, size: 16, next_at }
  } else {
    @header_at(next_at)
  }
}

fn Meter.header_at(self, at: Size) -> Part? {
  if @format is not none and @audio is not none { return none }
  Part { kind: :chunk_header, at, size: 8, next_at: at + 8 }
}

fn Meter.read_format(self) -> Format? {
  var encoding = try @number16(0)
  if encoding == extensible and @held.ends_with(guid_end) { encoding = try @number32(24) }
  if encoding != integer_samples and encoding != float_samples { return none }

  (channels, block_bytes, bits) = (try @number16(2), try @number16(12), try @number16(14))
  if block_bytes == 0 { return none }

  // Players go by the bits if the block's size disagrees, but 24 bits may be stored in 4 bytes.
  is_padded = 16 < bits <= 24 and block_bytes == channels * 4
  Format {
    frames_per_second: try Positive.of(try @number32(4)),
    frame_bytes: try Positive.of(if is_padded { block_bytes } else { channels * bits.ceil_div(8) }),
  }
}

fn Meter.number16(self, at: Size) -> Size? {
  Int(try if @is_big_endian { @held.be16(at) } else { @held.le16(at) })
}

fn Meter.number32(self, at: Size) -> Size? {
  Int(try if @is_big_endian { @held.be32(at) } else { @held.le32(at) })
}
