// The file that the engineer is working on.
import io
import system { FsError }
import ./plan { Plan }
import ./report

// A saved order is about 3 KB, so only some other kind of file comes near this.
const max_file_bytes = 1 << 20

pub type Document {
  path: Path,
  // What this copy last opened or put in the file, or none if there hasn't been one.
  contents: List<u8>?,
  // What a failed save tried to write, for as long as it isn't known whether that got there.
  attempt: List<u8>? = none,
}

// Returns none if there's no such file.
fn read(path: Path) -> List<u8>? {
  claim never uses files except [io.read]

  io.read(path, max_bytes: max_file_bytes) catch io.Error { reason: :missing, .. } { return none }
}

pub fn Document.open(path: Path) -> Document {
  claim never uses files except [io.read]

  Document { path, contents: read(path) }
}

pub fn Document.plan(self) -> Plan? { report.decode(try @contents) }

pub fn Document.has_stale_figures(self) -> Bool {
  @contents is some(bytes) and not report.is_up_to_date(bytes, report.decode(bytes))
}

// How the file is no longer as this copy left it.
pub type Difference = changed(theirs: List<u8>) | removed | unreadable(FsError)

pub fn Document.difference(self) -> Difference? {
  claim never uses files except [io.stat, io.read]

  seen = {
    // Reading a pipe would freeze the screen until something wrote to it.
    if io.stat(@path)?.kind is some(:pipe | :char_device) {
      return Difference.unreadable(:not_file)
    }

    read(@path)
  } catch e {
    return Difference.unreadable(e.reason)
  }

  if seen == @contents { return none }
  bytes = seen else return Difference.removed
  if @attempt == some(bytes) { none } else { Difference.changed(bytes) }
}

pub data ChangedElsewhere { theirs: List<u8> }

// Fails if the file holds what something else wrote, unless that's just what `replacing` has.
pub fn Document.save(edit self, plan: Plan, replacing: List<u8>? = none) {
  claim never uses files except [io.update, io.read]
  claim if succeeds { io.update returned _ }

  encoded = report.encode(plan).into_bytes()
  path = copy @path
  io.update(path, max_bytes: max_file_bytes, wait: 2s, found => {
    seen = found.map(bytes => copy bytes)
    @settle_attempt(seen)
    if seen is some(theirs) and seen != @contents and seen != replacing {
      fail ChangedElsewhere { theirs }
    }

    @attempt = encoded
    encoded
  }) catch io.Error(problem) {
    // If the disk can't say now, the next save finds out.
    if @attempt is not none {
      @settle_attempt(read(path)) catch _ {}
    }

    fail problem
  }

  (@contents, @attempt) = (encoded, none)
}

// A save can fail after its bytes are in place, and they're then this copy's own.
fn Document.settle_attempt(edit self, seen: List<u8>?) {
  if @attempt.take() is some(attempt) and seen == some(attempt) { @contents = attempt }
}
