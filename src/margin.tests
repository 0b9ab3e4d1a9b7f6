test "a margin covers just the signals that are too near, by their frequencies" (
  first: u8,
  step: u8,
  distance: u8,
) {
  (start, size) = (Int(first) % 40, Int(step) % 8 + 1)
  needed = each(0, Int(distance) % 30)
  grid = Grid.of(start, start + 99 * size, size) else panic("it ends on a step")
  margin = Margin.of(grid, needed)
  for signal in -130..50 {
    (low, high) = margin.disturbed_by(signal, grid.zero())
    for channel in 0..10 {
      miss = ((start + signal * size).abs() - (start + channel * size)).abs()
      is_fault = miss == 0 or miss < needed
      expect margin.is_too_near(channel, signal) == is_fault
        and (low <= channel <= high) == is_fault
    }
  }
}
