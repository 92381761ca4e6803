type Memory = Int where it >= min_memory_bytes

test "the blocks take between half and three quarters of any memory" (bytes: Memory, cores: u8) {
  budget = Budget.of(bytes, 1 + Int(cores))
  taken = budget.max_blocks * 8 * budget.block_size
  expect min(bytes, 1 << 56) / 2 <= taken <= bytes / 4 * 3
  expect budget.full_blocks <= budget.max_blocks
}
