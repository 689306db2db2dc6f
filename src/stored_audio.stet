// Reads a stored recording back, to measure it.
//
// server/attachments has no call for that, and keeps a file's name private. So the file is looked
// for by its size and hash. It has the audio as that was sent, and then a trailer of 16 bytes and 4
// more for each 64 KiB. If that layout changes, nothing is found, and so nothing is measured
// wrongly.
import codec
import io
import sha256
import tasks
import server/attachments { File }
import ./wav

// `length_ms` is none unless the file is an uncompressed WAV.
pub data Measured { file: File, length_ms: Int? }

// Returns none if the audio isn't in the folder.
pub fn measure(folder: Path, file: File) -> Measured? {
  size = file.blob.size
  stored_size = size + 16 + 4 * size.ceil_div(64 << 10)
  for entry in io.list(folder) {
    if entry.stat.kind is not :file or entry.stat.size != stored_size { continue }

    var hash = sha256.Sha256.new(), meter = wav.Meter()
    io.open("{folder}/{entry.name}").read_with(max_bytes: size, bytes => {
      hash.add(bytes)
      meter.add(bytes)
      _ = tasks.yield_now()
    }) catch e {
      if e.reason is :missing | :busy { continue }  // It's being deleted.
      fail e
    }

    if codec.hex(hash.digest()) == file.sha256 {
      return Measured { file, length_ms: meter.length_ms(size) }
    }
  }

  none
}
