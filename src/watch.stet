// Notices a ballots file that's changed, replaced or removed after it was opened. If none has been
// by the time that the last is read, what was read is what they all held at that moment.
//
// A pipe has neither a version nor a watch, as its bytes can't be changed or read twice.
import file_details
import io
import system
import unix

// It's the same for all of a file's names. Once the file is removed, a new one may be given it.
pub type FileId = (Int, Int)

// A regular file at one moment. One that's open lives on when it's replaced or removed, and only
// loses its name.
pub type Version { id: FileId, pub readonly size: Int, modified: system.FileTime, has_name: Bool }

fn version_in(found: unix.Metadata) -> Version? {
  if found.kind is not :file { return none }
  Version {
    id: (found.device, found.inode),
    size: found.size,
    modified: found.modified,
    has_name: found.links > 0,
  }
}

pub fn version_of(file: io.File) -> Version? { version_in(file_details.metadata_of(file)) }

fn version_at(path: Path) -> Version? { version_in(try file_details.metadata(path, follow: true)) }

// A path is looked up again, as it may lead to another file by then. There may also be too many
// files to keep them open. Standard input is kept open in case there's no /dev/stdin.
type Source = named(Path) | dev_stdin | kept_open(io.File)

pub type Watch { source: Source, opened: Version }

// There's no path for standard input.
pub fn Watch.new(path: Path?, take file: io.File, opened: Version) -> Watch {
  Watch { source: if path is some(named) { :named(named) } else { :kept_open(file) }, opened }
}

// Returns none for a pipe, or if /dev/stdin is missing or forbidden. Unlike `io.open_stdin`, it
// also finds a file that's open for writing too, or has been partly read.
pub fn Watch.of_stdin() -> Watch? {
  opened = try (version_at("/dev/stdin") catch io.Error { reason: :denied, .. } { none })
  Watch { source: :dev_stdin, opened }
}

pub fn Watch.file_id(self) -> FileId { @opened.id }

// Fails for the first of the files that has been written to, replaced or removed.
pub fn require_unchanged(watches: [Watch?]) {
  for each in watches {
    Watch { source, opened } = each else continue
    match source {
      :named(path) => if version_at(path) != opened { fail io.error(path, :changed) }
      :kept_open(file) => if version_of(file) != opened { fail file.error(:changed) }
      :dev_stdin => if version_at("/dev/stdin") != opened {
        fail io.Error { path: "standard input", reason: :changed }
      }
    }
  }
}

// Fails only for a write, which is the one change that can spoil what's read from an open file.
pub fn require_no_write(file: io.File, since: Version) {
  now = version_of(file)
  if now?.size != since.size or now?.modified != since.modified { fail file.error(:changed) }
}
