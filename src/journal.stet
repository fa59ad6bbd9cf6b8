// A file that records are added to, and that tells a save which was cut short from damage.
//
// The file is a run of frames, each a checksum, a size and that many bytes. The first frame says
// where the saved records end, and is only changed once they're on the disk. So whatever lies past
// that end was never saved, and any fault before it is damage. server/wal isn't used because it
// takes emptied files for a new log, which would reuse story numbers.
import crc
import error
import io

const frame_head_size = 12
const end_frame_size = frame_head_size + 8

pub unique type Journal { lock: io.Lock, file: io.File, end: Size }

// Makes the folder and an empty journal if they're missing, and otherwise changes nothing. Other
// workers are kept out of the folder until the journal is dropped.
pub fn Journal.open(folder: Path) -> Journal {
  io.make_folders(folder)
  lock = io.lock("{folder}/", 0s) catch io.Error { reason: :busy, .. } {
    fail error.other("another worker is using the folder")
  }

  path: Path = "{folder}/journal"
  if not io.exists(path) { io.save(path, end_frame(end_frame_size)) }
  file = io.open_to_write(path)
  end = find_end(file) else fail damaged()
  if not end_frame_size <= end <= file.size() { fail damaged() }
  Journal { lock, file, end }
}

pub fn damaged() -> error.Error { error.other("what's saved is damaged") }

// Passes on every record that has been saved, oldest first.
pub fn Journal.each_record<E>(self, handle: fn([u8]) fails E) {
  var at = end_frame_size
  while at < @end {
    record = read_frame(@file, at, @end) else fail damaged()
    handle(record)
    at += frame_head_size + record.size
  }
}

// Returns once the record would survive a power cut. After a failure, the journal has to be opened
// again.
pub fn Journal.save(edit self, record: [u8]) {
  // This cuts off what an unfinished save left. If its sync failed, writing over it isn't enough.
  if @file.size() > @end { @settle_end() }

  // The new end is noted after the record too, in case the first frame is left half written.
  var added = frame(record)
  end = @end + added.size
  added.append(end_frame(end))
  @file.write_at(@end, added)
  @file.sync()
  @end = end
  @settle_end()
}

fn Journal.settle_end(self) {
  @file.write_at(0, end_frame(@end))
  @file.sync()
  @file.resize(@end)
}

// Where the saved records end.
fn find_end(file: io.File) -> Size? {
  if read_end_frame(file, 0) is some(end) { return end }
  last = try Size.of(file.size() - end_frame_size)
  if read_end_frame(file, last) == last { last } else { none }
}

fn read_end_frame(file: io.File, at: Size) -> Size? {
  contents = try read_frame(file, at, at + end_frame_size)
  Size.of(try contents.le64(0))
}

fn end_frame(end: Size) -> List<u8> { frame(u64(end).le_bytes()) }

fn frame(contents: [u8]) -> List<u8> {
  size = u64(contents.size).le_bytes()
  concat([checksum(size, contents).le_bytes(), size, contents])
}

// Returns the frame's contents, or none if it's damaged or doesn't finish by `end`.
fn read_frame(file: io.File, at: Int, end: Int) -> List<u8>? {
  head = try file.read_exact(at, frame_head_size)
  size = try Size.of(try head.le64(4))
  if size > end - at - frame_head_size { return none }
  contents = try file.read_exact(at + frame_head_size, size)
  if head.le32(0) == checksum(head[4..], contents) { contents } else { none }
}

fn checksum(size: [u8], contents: [u8]) -> u32 { crc.crc32c(crc.crc32c(0, size), contents) }
