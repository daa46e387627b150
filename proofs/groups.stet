// What the loops in groups.stet keep true.

part of alignment

// The group's rows have moved, except for those that are waiting, and no other row has.
spec fn Alignment.is_partway(
  self,
  group: [Str],
  waiting: SpecSet<Str>,
  columns: Span,
  distance: Int,
  before: Alignment<T>,
) -> Bool {
  every name: Text {
    if group.has(name) and not waiting.has(name) {
      @has_moved(name, columns, distance, before)
    } else {
      identical(@rows.get(name), before.rows.get(name))
    }
  }
}
