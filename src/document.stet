// The file that the engineer is working on.
import io
import ./order { Order }
import ./report

// `contents` is what the file held when it was last seen, or none if it wasn't there.
pub type Document { path: Path, contents: List<u8>? }

pub fn Document.open(path: Path) -> Document {
  claim never uses files except [io.read]

  contents = io.read(path) catch io.Error { reason: :missing, .. } {
    return Document { path, contents: none }
  }

  Document { path, contents }
}

pub fn Document.order(self) -> Order? { report.decode(try @contents) }

pub data ChangedElsewhere {}

// If something else has written the file since it was last seen, this fails once, so that the
// engineer can be warned. Saving again then replaces it.
pub fn Document.save(edit self, order: Order) {
  claim never uses files except [io.update]
  claim if succeeds { io.update returned _ }

  encoded = report.encode(order).into_bytes()
  path = copy @path
  io.update(path, wait: 2s, found => {
    if found is some(bytes) and @contents != some(copy bytes) {
      @contents = copy bytes
      fail ChangedElsewhere {}
    }

    encoded
  })

  @contents = encoded
}
