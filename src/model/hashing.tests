// Saved models depend on these slots. The hashes are from the SipHash paper's test vectors.
test "a slot is the name's SipHash-2-4, modulo the table's size" {
  slots = each(1, 1000, 1 << 18, 1 << 26)
  expect slot_of([], slots) == Int(u64(0x726fdb47dd0e0e31) % u64(slots))
  expect slot_of([0, 1, 2, 3, 4, 5, 6, 7, 8, 9, 10, 11, 12, 13, 14], slots)
    == Int(u64(0xa129ca6149be45e5) % u64(slots))
}

test "similar names spread over the table" {
  var counts = [0; 16]
  for i in 0..16_000 { counts[slot_of("word{i}", 16)] += 1 }
  expect counts.all(count => 900 <= count <= 1100)
}
