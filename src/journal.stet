// The saved changes. Each line is a checksum and a JSON list of the changes that were saved
// together, and is synced before the next is written. So a crash can only tear the last line, and
// nothing that's on that line has been sent.
import crc
import io
import json
import ./tracker { Change }

// Each checksum covers the earlier lines too, so the line after a missing one counts as damaged.
pub type Journal { log: io.Appender, checksum: u32 }

pub data Damaged { line_number: Int }
pub data InUse {}

const prefix_size = 9

fn prefix(checksum: u32) -> Text { "{checksum.hex(8)} " }

// Whether a list of changes begins anywhere in these bytes. Nothing within a list looks like that,
// since its only spaces are in strings, and no letter follows the quote that ends a string.
fn has_start_of_save(bytes: [u8]) -> Bool {
  bytes.split_bytes(` [{"`)[1..].any(rest => rest.first() is some('a'..='z'))
}

// Passes each saved change to `apply`. Fails with InUse if another worker has the journal open.
pub fn open(folder: Path, apply: fn(Change)) -> Journal {
  claim if succeeds { io.Appender.sync returned _ }

  io.make_folders(folder)
  var log = io.open_appender("{folder}/journal", wait: 0s) catch io.Error { reason: :busy, .. } {
    fail InUse {}
  }

  (end, checksum) = replay(log.file, apply)
  if end < log.size {
    Log.line("dropping the journal's last {log.size - end} bytes, which weren't fully saved")
    log.cut_to(end)
  }

  // The last worker may have been killed between a write and its sync.
  log.sync()
  Journal { log, checksum }
}

// Returns where the whole lines end, and their checksum.
fn replay(file: io.File, apply: fn(Change)) -> (Size, u32) {
  size = file.size()
  var reader = file.reader(), end: Size = 0, checksum: u32 = 0, line_number = 1
  while reader.read_until('\n') is some(line) {
    body = line.slice(prefix_size, line.size) else break
    expected = crc.crc32c(checksum, body)
    has_newline = end + line.size < size
    if not has_newline or not line.starts_with(prefix(expected)) { break }

    changes = json.decode_saved<List<Change>>(body) catch _ { fail Damaged { line_number } }
    for change in changes { apply(change) }
    (end, checksum, line_number) = (end + line.size + 1, expected, line_number + 1)
  }

  // A torn line may have any bytes in it, even newlines, but no other line was begun after it. The
  // damage may have taken the newline before that other line too.
  _ = reader.seek(end + prefix_size)
  while reader.read_until('\n') is some(line) {
    if has_start_of_save(line) { fail Damaged { line_number } }
  }

  (end, checksum)
}

pub fn Journal.save(edit self, changes: List<Change>) {
  claim if succeeds { io.Appender.sync returned _ }
  claim before io.Appender.sync(_) { io.Appender.add returned _ }

  body = json.encode(changes)
  checksum = crc.crc32c(@checksum, body)
  @log.add("{prefix(checksum)}{body}\n")
  @log.sync()
  @checksum = checksum
}
