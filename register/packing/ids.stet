// Numbers things in the order that they're first seen. A key's id is its position in a set.

// Returns a key's id, adding it if it's new.
pub inline fn id_in<K: Key + Copy + Owned>(edit set: Set<K>, key: read K) -> Size {
  claim result < set.size and set.key_at(result) == key
  claim set.size == old set.size or (set.size == old set.size + 1 and result == old set.size)
  claim every at in 0..old set.size { set.key_at(at) == (old set).key_at(at) }

  set.position(key) else {
    set.add(key)
    set.size - 1
  }
}
