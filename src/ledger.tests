test "each number is in one batch, and only a batch of one is over the limit" (sizes: List<u8>) {
  counts = List.filled_by(sizes.size, i => Count { number: "N{i}", scans: sizes[i] })
  split = batches(counts, max_scans: 100)
  expect split.flat_map(batch => copy batch) == counts.map(count => copy count.number)
  for batch in split {
    scans = counts.filter(count => batch.has(count.number)).sum(count => count.scans)
    expect batch.size == 1 or (batch.size > 1 and scans <= 100)
  }
}
