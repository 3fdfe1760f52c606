// Hashes the names of all a directory's streets, when they're packed or loaded.
//
// Many streets may share a long name, and reading it again for each would let a small file hold up
// a form. So each long name is digested just once.

import ./directory { Directory }
import ./names { Names }
import ./street_names { Digest, digest }

// A name with more bytes than this is too long to read again for each street that has it.
const max_reread_size = 256

// A directory, and the digests of its long names by their ids.
pub type Hasher {
  pub readonly directory: read Directory,
  long_towns: Map<Size, Digest>,
  long_streets: Map<Size, Digest>,
}
  claim @directory.is_valid()
  claim are_digests(@long_towns, @directory.towns)
    and are_digests(@long_streets, @directory.streets)

spec fn are_digests(known: Map<Size, Digest>, names: Names) -> Bool {
  every id, one in known { one == digest(names.spelling(id)) }
}

internal fn Hasher.of(directory: Directory) -> Hasher {
  proved require directory.is_valid()
  claim result.directory == directory

  Hasher {
    directory,
    long_towns: long_digests(directory.towns),
    long_streets: long_digests(directory.streets),
  }
}

// Returns the hash of a street's name, in a time that doesn't grow with a long one's size.
pub inline fn Hasher.hash_of(self, id: Size) -> u64 {
  claim @directory.name_of(id) returns _ and result == @directory.name_of(id).hash()

  (town, street) = @directory.ids_of(id)
  proof directory.has_a_name(@directory, id)
  street_names.hash_of(
    digest_of(town, @directory.towns, @long_towns),
    digest_of(street, @directory.streets, @long_streets),
  )
}

fn long_digests(names: Names) -> Map<Size, Digest> {
  claim are_digests(result, names)

  var found = Map<Size, Digest>()
  for id in 0..names.size() {
    span = names.span(id)
    if span.size > max_reread_size { found[id] = digest(names.at(span)) }
  }

  found
}

inline fn digest_of(id: Size, names: Names, known: Map<Size, Digest>) -> Digest {
  proved require are_digests(known, names)
  claim result == digest(names.spelling(id))

  span = names.span(id)
  if span.size > max_reread_size and known.get(id) is some(found) { return found }
  digest(names.at(span))
}
