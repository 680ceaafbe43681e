// A file that the program writes, though other people may change it at any time. The condition's
// file and each list's are written in the same steps: look at what's there, decide whether that may
// go, and replace it only if it's still the same.
import file_changes { Snapshot }
import io
import tasks

// How long a write waits for another copy of the program that's writing the same file.
const time_to_wait = 2s

// Someone else's work that's in a file, if there is any.
pub type Conflict = Frozen<List<u8>?>

pub type SafeFile {
  pub readonly path: Path,
  pub readonly name: Text,
  // What this run last loaded from the file or wrote to it, if anything.
  pub readonly own_bytes: Frozen<List<u8>?> = Frozen.of(none),
  // What the latest write stopped at. An overwrite may replace that, and nothing newer.
  pub readonly conflict: Conflict = Frozen.of(none),
}
  claim every method { @path == old @path }

// The name leads to a pipe or a device. Reading one of these could wait forever.
pub type NotAFile {}

// A write stopped at a conflict. This has no message, since a warning tells the user of it.
pub data InTheWay {}

// Whatever is in the file already counts as someone else's.
pub fn SafeFile.new(take path: Path, name: Str) -> SafeFile { SafeFile { path, name } }

// Whatever is in the file already counts as ours.
pub fn SafeFile.load(take path: Path, name: Str) -> SafeFile {
  refuse_pipe(path)
  bytes = io.read(path) catch io.Error { reason: :missing, .. } { return SafeFile { path, name } }
  SafeFile { path, name, own_bytes: Frozen.of(bytes) }
}

// Returns what the file holds now.
pub fn SafeFile.look(self) -> Snapshot {
  refuse_pipe(@path)
  file_changes.snapshot(@path)
}

fn refuse_pipe(path: Path) {
  if io.stat(path) is some(stat) and stat.kind is not :file | :folder { fail NotAFile {} }
}

// Says that what was seen is nothing, the bytes that are being written, this run's own work, or
// else the conflict that the caller chose to overwrite.
pub spec fn SafeFile.may_replace(self, seen: Snapshot, bytes: [u8], overwrites: Bool) -> Bool {
  seen.bytes is none
    or seen.bytes == bytes
    or seen.bytes == @own_bytes.value
    or (overwrites and seen.bytes == @conflict.value)
}

// Returns true if writing these bytes over what was seen would lose someone else's work.
pub fn SafeFile.is_taken(self, seen: Snapshot, bytes: [u8]) -> Bool {
  seen.bytes is some(found) and found != bytes and seen.bytes != @own_bytes.value
}

// Returns true if the write has to stop.
pub fn SafeFile.blocks(self, seen: Snapshot, bytes: [u8], overwrites: Bool) -> Bool {
  @is_taken(seen, bytes) and not (overwrites and seen.bytes == @conflict.value)
}

pub fn SafeFile.note_conflict(edit self, seen: Snapshot) { @conflict = Frozen.of(seen.bytes) }

pub fn SafeFile.forget_conflict(edit self) { @conflict = Frozen.of(none) }

pub fn SafeFile.has_conflict(self) -> Bool { @conflict.value is not none }

// Fails if the file no longer holds what was seen. `mode` is for a file that's new.
pub fn SafeFile.replace(edit self, seen: Snapshot, take bytes: List<u8>, mode: Int? = none) {
  tasks.limit_waits(time_to_wait, () => seen.replace_if_unchanged(@path, bytes, mode))
  @own_bytes = Frozen.of(bytes)
}
