import system { FakeDisk }
import ./wav_files { Wav }

with Fs, Disk, FileInfo, FileControl = FakeDisk.new()

// Its bytes are all ASCII, since a fake file is made from text.
fn wav_at(rate: Size) -> List<u8> { Wav { frames: 50, rate, bits: 8 }.bytes() }

fn file_of(audio: [u8]) -> File {
  attachments.fake_file(audio.utf8() else panic("it isn't text"))
}

fn store(name: Str, audio: [u8], trailer_bytes: Size = 20) {
  Fs.files["blobs/{name}"] = concat([audio, List.filled(trailer_bytes, u8(1))])
}

test "audio is told from other files of its size, and its trailer isn't measured" {
  for rate in [10, 20, 50] { store("{rate}", wav_at(rate)) }
  expect measure("blobs", file_of(wav_at(20)))?.length_ms == 2_500
  expect measure("blobs", file_of(wav_at(25))) is none

  cut_off = wav_at(20)[..44 + 10]
  store("cut-off", cut_off)
  expect measure("blobs", file_of(cut_off))?.length_ms == 500
}

// The sizes of these trailers are from files that the server wrote.
test "audio of any size is found, and has no length if it isn't a WAV" {
  (size, trailer_bytes) = each((1, 20), (65_536, 20), (65_537, 24), (1_000_000, 80))
  audio = List.filled(size, u8(7))
  store("mp3", audio, trailer_bytes)
  expect measure("blobs", file_of(audio)) == Measured { file: file_of(audio), length_ms: none }
}
