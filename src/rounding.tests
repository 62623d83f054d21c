expect Batch { total: 100, limits: [100, 100, 100] }.round([1.0 / 3.0; 3]) == [33, 34, 33]
expect Batch { total: 10, limits: [4, 10] }.round([0.9, 0.1]) == [4, 6]
expect Batch { total: 10, limits: [10, 4] }.round([0.1, 0.9]) == [6, 4]

test "each material gets its share to within a step" (parts: [u8], total: u16) {
  whole = parts.sum(part => Int(part))
  if whole == 0 { return }
  shares = parts.map(part => F64(part) / F64(whole))
  steps = Batch { total, limits: List.filled(parts.size, Size(total)) }.round(shares)
  for at, share in shares { expect (F64(steps[at]) - share * F64(total)).abs() < 1.001 }
  for at, part in parts {
    if part == 0 { expect steps[at] == 0 }
  }
}
