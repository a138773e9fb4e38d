// The file that a design is kept in.
import io

pub type DesignFile {
  path: Path,
  // What the file may hold if nobody else has touched it. A save that reports a failure may still
  // have taken effect, so there can be several.
  ours: List<List<u8>>,
}

pub type ChangedElsewhere {}

ChangedElsewhere is Shown {
  fn text(self) -> LogLine { "another program has changed the file" }
}

// Returns the file's contents too, or none if it doesn't exist yet.
pub fn open(path: Path) -> (DesignFile, List<u8>?) {
  contents = io.read(path) catch io.Error { reason: :missing, .. } {
    return (DesignFile { path, ours: [] }, none)
  }

  (DesignFile { path, ours: [contents] }, contents)
}

// Whether the file can be read now, and has just these contents.
pub fn DesignFile.holds(self, contents: [u8]) -> Bool {
  // Reading would wait forever if a named pipe had taken the file's place.
  details = io.stat(@path) catch _ { return false }
  if details?.kind != :file { return false }
  found = io.read(@path, max_bytes: contents.size) catch _ { return false }
  found == contents
}

// Replaces the file all at once, unless that would erase someone else's work.
pub fn DesignFile.save(edit self, contents: [u8]) {
  @ours.push_unique(copy contents)
  io.update(@path, wait: 2s, found => {
    if found is some(bytes) and not @ours.any(known => known == bytes) { fail ChangedElsewhere {} }
    copy contents
  })

  @ours = [copy contents]
}
