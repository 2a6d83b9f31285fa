// Keeps the day on disk, so that nobody loses their place when the worker is restarted.
import bytes { Bytes }
import crc
import io
import time { Date }
import ./day { Day }

pub data Saved { day: Day, at: Duration }

pub Saved is Bytes { is_saved = true }

// A real day and a drill each have a file of their own, so that neither sees the other.
pub table DayKind | extension: Str {
  real            | "day"
  drill           | "drill"
}

// Today's file, in a folder that no other worker can use while this is held.
pub type DayFile { path: Path, lock: io.Lock }

pub type Unusable { pub reason: Text }

pub fn DayFile.open(folder: Path, today: Date, kind: DayKind) -> DayFile {
  io.make_private_folders(folder)  // Visitors' names may be tax numbers.
  lock = io.lock("{folder}/", 0s) catch io.Error { reason: :busy, .. } {
    fail Unusable { reason: "another worker is using {folder.display()}" }
  }

  DayFile { path: "{folder}/{today}.{kind.extension}", lock }
}

pub fn DayFile.load(self) -> Saved? {
  contents = io.read(@path) catch io.Error { reason: :missing, .. } { return none }
  decode(contents) else fail Unusable { reason: "{@path.display()} is damaged" }
}

pub fn DayFile.save(self, day: Day, now: Duration) {
  io.save_private(@path, encode(Saved { day, at: now }))
}

// A damaged day may still decode, with the wrong tickets or services. So a checksum comes first.
fn encode(saved: Saved) -> List<u8> {
  body = bytes.encode(saved)
  concat([crc.crc32(0, body).be_bytes(), body])
}

fn decode(contents: [u8]) -> Saved? {
  checksum = try contents.be32(0)
  body = contents[4..]
  if crc.crc32(0, body) != checksum { return none }
  bytes.try_decode<Saved>(body)
}

// A restart finds the day that was saved.
pub proof fn reads_back(saved: Saved) { claim decode(encode(saved)) == saved }
