// The file that the engineer is working on.
import io
import ./order { Order }
import ./report

// A saved order is about 2 KB, so only some other kind of file comes near this.
const max_file_bytes = 1 << 20

pub type Document {
  path: Path,
  // What the file held when it was last seen, or none if it wasn't there.
  contents: List<u8>?,
  // What a save has tried to write since then. The file may hold that, though the save failed.
  attempt: List<u8>? = none,
}

pub fn Document.open(path: Path) -> Document {
  claim never uses files except [io.read]

  contents = io.read(path, max_bytes: max_file_bytes) catch io.Error { reason: :missing, .. } {
    return Document { path, contents: none }
  }

  Document { path, contents }
}

pub fn Document.order(self) -> Order? { report.decode(try @contents) }

pub data ChangedElsewhere {}

// If something else has written the file since it was last seen, this fails once, so that the
// engineer can be warned. Saving again then replaces it.
pub fn Document.save(edit self, order: Order) {
  claim never uses files except [io.update]
  claim if succeeds { io.update returned _ }

  encoded = report.encode(order).into_bytes()
  path = copy @path
  io.update(path, max_bytes: max_file_bytes, wait: 2s, found => {
    seen = found.map(bytes => copy bytes)
    is_expected = seen is none or seen == @contents or seen == @attempt
    (@contents, @attempt) = (seen, none)
    if not is_expected { fail ChangedElsewhere {} }

    @attempt = encoded
    encoded
  })

  (@contents, @attempt) = (encoded, none)
}
