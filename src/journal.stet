// A file that records are added to, and that tells a save which was cut short from damage.
//
// The file is a run of frames, each a checksum, a size and that many bytes. The first frame says
// where the saved records end, and is only changed once they're on the disk. So whatever lies past
// that end was never saved, and any fault before it is damage. server/wal isn't used because it
// takes emptied files for a new log, which would reuse story numbers.
import crc
import error
import io

const frame_head_size = 12
const first_record_at = frame_head_size + 8

pub unique type Journal { lock: io.Lock, file: io.File, end: Size }

// Makes the folder and an empty journal if they're missing, and otherwise changes nothing. Other
// workers are kept out of the folder until the journal is dropped.
pub fn Journal.open(folder: Path) -> Journal {
  io.make_folders(folder)
  lock = io.lock("{folder}/", 0s) catch io.Error { reason: :busy, .. } {
    fail error.other("another worker is using the folder")
  }

  path: Path = "{folder}/journal"
  if not io.exists(path) { io.save(path, end_frame(first_record_at)) }
  file = io.open_to_write(path)
  header = read_frame(file, 0, first_record_at)
  end = Size.of(header.le64(0) else fail damaged()) else fail damaged()
  if not first_record_at <= end <= file.size() { fail damaged() }
  Journal { lock, file, end }
}

pub fn damaged() -> error.Error { error.other("what's saved is damaged") }

// Passes on every record that has been saved, oldest first.
pub fn Journal.each_record<E>(self, handle: fn([u8]) fails E) {
  var at = first_record_at
  while at < @end {
    record = read_frame(@file, at, @end)
    handle(record)
    at += frame_head_size + record.size
  }
}

// Returns once the record would survive a power cut. After a failure, the journal has to be opened
// again.
pub fn Journal.save(edit self, record: [u8]) {
  // Blocks whose sync failed may be lost even if they're written again, so they're cut off.
  if @file.size() > @end { @file.resize(@end) }

  framed = frame(record)
  @file.write_at(@end, framed)
  @file.sync()
  @end += framed.size

  // This lies within one sector, which a disk writes whole or not at all.
  @file.write_at(0, end_frame(@end))
  @file.sync()
}

fn end_frame(end: Size) -> List<u8> { frame(u64(end).le_bytes()) }

fn frame(contents: [u8]) -> List<u8> {
  size = u64(contents.size).le_bytes()
  concat([checksum(size, contents).le_bytes(), size, contents])
}

// Returns the frame's contents. It has to finish by `end`.
fn read_frame(file: io.File, at: Int, end: Int) -> List<u8> {
  head = file.read_exact(at, frame_head_size) else fail damaged()
  size = Size.of(head.le64(4) else fail damaged()) else fail damaged()
  if size > end - at - frame_head_size { fail damaged() }
  contents = file.read_exact(at + frame_head_size, size) else fail damaged()
  if head.le32(0) != checksum(head[4..], contents) { fail damaged() }
  contents
}

fn checksum(size: [u8], contents: [u8]) -> u32 { crc.crc32c(crc.crc32c(0, size), contents) }
