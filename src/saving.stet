// Keeps the day on disk, so that nobody loses their place when the worker is restarted.
import bytes { Bytes }
import io
import time { Date }
import ./day { Day }

pub data Saved { day: Day, at: Duration }

pub Saved is Bytes { is_saved = true }

// Today's file, in a folder that no other worker can use while this is held.
pub type DayFile { path: Path, lock: io.Lock }

pub type Unusable { pub reason: Text }

pub fn DayFile.open(folder: Path, today: Date) -> DayFile {
  io.make_private_folders(folder)  // Visitors' names may be tax numbers.
  lock = io.lock("{folder}/", 0s) catch io.Error { reason: :busy, .. } {
    fail Unusable { reason: "another worker is using {folder.display()}" }
  }

  DayFile { path: "{folder}/{today}.day", lock }
}

pub fn DayFile.load(self) -> Saved? {
  contents = io.read(@path) catch io.Error { reason: :missing, .. } { return none }
  bytes.try_decode<Saved>(contents) else fail Unusable { reason: "{@path.display()} is damaged" }
}

pub fn DayFile.save(self, day: Day, now: Duration) {
  io.save_private(@path, bytes.encode(Saved { day, at: now }))
}
