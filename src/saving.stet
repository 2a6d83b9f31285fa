// Keeps the day on disk, so that nobody loses their place when the worker is restarted.
import bytes { Bytes }
import crc
import io
import time { Date }
import ./day { Day }

pub data Saved { day: Day, at: Duration }

pub Saved is Bytes { is_saved = true }

// A real day and a drill each have a file of their own, so that neither sees the other.
pub table DayKind | extension: Str {
  real            | "day"
  drill           | "drill"
}

// Today's file, in a folder that no other worker can use while this is held. The lock is on the
// folder and not on its path, which may come to lead elsewhere. So the file is only ever reached
// through the open folder.
pub type DayFile { folder_path: Path, folder: io.Folder, name: Text, lock: io.Lock }

pub type Unusable { pub reason: Text }

pub fn DayFile.open(folder_path: Path, today: Date, kind: DayKind) -> DayFile {
  io.make_private_folders(folder_path)  // Visitors' names may be tax numbers.
  folder = io.Folder.open_to_edit(folder_path)
  lock = folder.lock(0s) catch io.Error { reason: :busy, .. } {
    fail Unusable { reason: "another worker is using {folder_path.display()}" }
  }

  DayFile { folder_path, folder, name: "{today}.{kind.extension}", lock }
}

pub fn DayFile.load(self) -> Saved? {
  contents = @folder.read(@name) catch io.Error { reason: :missing, .. } { return none }
  decode(contents) else fail Unusable { reason: "{@folder.name_of(@name)} is damaged" }
}

// A save only counts if a restart would find it. So the folder is looked at afterward too, in case
// it was moved meanwhile.
pub fn DayFile.save(self, day: Day, now: Duration) {
  @check_folder()
  @save_privately(encode(Saved { day, at: now }))
  @check_folder()
}

// Unlike `Folder.save`, this doesn't keep the old file's permissions, which a copy may have
// widened.
fn DayFile.save_privately(self, contents: [u8]) {
  draft = ".draft"
  @folder.remove(draft, durable: false)  // A crash may have left one.
  @folder.create_new(draft, replacing: none, mode: 0o600).add(contents)
  @folder.rename(draft, @name)  // This syncs the file first.
}

fn DayFile.check_folder(self) {
  is_in_place = @folder.stat() is some(held)
    and io.stat(@folder_path) is some(named)
    and held.is_same_file(named)
  if not is_in_place {
    fail Unusable { reason: "{@folder_path.display()} has been removed or replaced" }
  }
}

// A damaged day may still decode, with the wrong tickets or services. So a checksum comes first.
fn encode(saved: Saved) -> List<u8> {
  body = bytes.encode(saved)
  concat([crc.crc32(0, body).be_bytes(), body])
}

fn decode(contents: [u8]) -> Saved? {
  checksum = try contents.be32(0)
  body = contents[4..]
  if crc.crc32(0, body) != checksum { return none }
  bytes.try_decode<Saved>(body)
}

// A restart finds the day that was saved.
pub proof fn reads_back(saved: Saved) { claim decode(encode(saved)) == saved }
