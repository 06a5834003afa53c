// Notices a ballots file that's changed, replaced or removed after it was opened. If none has been
// by the time that the last is read, what was read is what they all held at that moment.
import file_details
import io
import system
import unix

// It's the same for all of a file's names. Once the file is removed, a new one may be given it.
pub type FileId = (Int, Int)

// A file that's open lives on when it's replaced or removed, and only loses its name.
pub type Version { id: FileId, size: Int, modified: system.FileTime, has_name: Bool }

fn Version.new(found: unix.Metadata) -> Version {
  Version {
    id: (found.device, found.inode),
    size: found.size,
    modified: found.modified,
    has_name: found.links > 0,
  }
}

pub fn version_of(file: io.File) -> Version { Version.new(file_details.metadata_of(file)) }

// A path is looked up again, as it may lead to another file by then. There may also be too many
// files to keep them open. Standard input is kept open in case there's no /dev/stdin.
type Source = named(Path) | dev_stdin | kept_open(io.File)

pub type Watch { source: Source, opened: Version }

// There's no path for standard input.
pub fn Watch.new(path: Path?, take file: io.File, opened: Version) -> Watch {
  Watch { source: if path is some(named) { :named(named) } else { :kept_open(file) }, opened }
}

// Returns none for a pipe, or if /dev/stdin is missing or forbidden. Unlike `io.open_stdin`, it
// also finds a file that's open for writing too, or has been partly read.
pub fn Watch.of_stdin() -> Watch? {
  found = try (look_up("/dev/stdin") catch io.Error { reason: :denied, .. } { none })
  if found.kind is :file { Watch { source: :dev_stdin, opened: Version.new(found) } } else { none }
}

pub fn Watch.file_id(self) -> FileId { @opened.id }

pub fn Watch.require_unchanged(self) {
  match @source {
    :named(path) => if not @is_at(path) { fail io.error(path, :changed) }
    :kept_open(file) => if version_of(file) != @opened { fail file.error(:changed) }
    :dev_stdin => if not @is_at("/dev/stdin") {
      fail io.Error { path: "standard input", reason: :changed }
    }
  }
}

fn Watch.is_at(self, path: Path) -> Bool {
  look_up(path) is some(found) and Version.new(found) == @opened
}

fn look_up(path: Path) -> unix.Metadata? { file_details.metadata(path, follow: true) }
