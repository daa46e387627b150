// A lemma for the claims in rows.stet.

part of alignment

// Dropping a key's entry from a map drops that key from its keys.
proof fn filters_by_key<V>(entries: [MapEntry<Text, V>], name: Str) {
  claim entries.filter(entry => entry.key != name).map(entry => entry.key)
    == entries.map(entry => entry.key).filter(other => other != name)
}
