import ./plain_queue { Distance }

test "a directory finds just the parts that it has" (gaps: List<Distance>, others: List<Part>) {
  var parts = List<Int>(), found = Directory.new()
  for gap in gaps {
    parts.push_unique(gap.after((parts.last() else 0).saturating_add(1)))
  }

  found.fill([1, 2, 3])
  found.fill(parts)
  near = parts.flat_map(part => [part - 1, part, part.saturating_add(1)])
  for part in near + others + [0, Int.max_value()] { expect found.find(part) == parts.find(part) }
}
