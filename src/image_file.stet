// Gets an image's file into memory.
import io
import ./image

// A collector that runs away can write more than memory holds, so the preamble limits what's read.
pub fn read(file: io.File) -> List<u8> {
  claim if succeeds {
    (any io.File.read_all(_, _) returned contents { contents == result })
      or any io.Reader.read_all(_, _) returned contents { contents == result }
  }

  var input = file.reader()
  _ = input.fill(image.preamble_size)
  declared = image.declared_size(input.buffered())
  if input.size() is some(size) and size != declared {
    fail image.Malformed.wrong_size(declared, size)
  }

  // A pipe can't be read from its start again, but a file is, if it changes meanwhile.
  (if input.size() is none {
    input.read_all(declared)
  } else {
    file.read_all(declared)
  }) catch io.Error { reason: :too_large, .. } {
    fail image.Malformed.too_long(declared)
  }
}
