// All that one sync goes by.
import ./coverage { Coverage }
import ./export { Export }
import ./invite { Key }

pub data Evidence { export: read Export, coverage: Coverage, rekeying: read Rekeying }

// When a series moves, its occurrences get new keys. This keeps what still counts of the old ones.
pub data Rekeying {
  former_keys: Map<Key, Key> = Map(),
  declined: Set<Key> = Set(),  // The new keys of those that the executive declined under the old.
}

pub fn Rekeying.add(edit self, former: Key, key: Key, export: Export) {
  @former_keys[key] = former
  if export.declined.has(former) or @declined.has(former) { _ = @declined.add(key) }
}

// The key that an occurrence had before this export.
pub fn Rekeying.former_key(self, key: Key) -> Key { @former_keys.get(key) else key }

// Whether the executive has declined an event, under this key or its former one.
pub fn Evidence.is_declined(self, key: Key) -> Bool {
  @export.declined.has(key) or @rekeying.declined.has(key)
}
