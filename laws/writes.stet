// The last step that a client's bytes take before the standard library has them.
import ../client/folder { LockedFolder }

// A save's hidden copy is given the whole file and nothing else. A claim can't name the calls of a
// function that's passed in, so this passes one that collects what it's given.
pub fn hidden_copy_gets_just_the_file(locked: LockedFolder, file: [u8]) -> List<u8> {
  claim if succeeds { result == file }

  var added = List<u8>()
  locked.fill_hidden_copy(file, bytes => added.extend(bytes))
  added
}
