part of peaks

// The last peak is the lowest set bit of the count.
proof fn last_peak_is_lowest_bit(peaks: [Subtree]) {
  require is_descending(peaks), leaf_count(peaks) <= max_count, peaks.size > 0
  decreases peaks.size
  claim leaf_count(peaks) % (2 << peaks[peaks.size - 1].height) == 1 << peaks[peaks.size - 1].height

  earlier = peaks[..peaks.size - 1]
  last = peaks[peaks.size - 1]
  prove leaf_count(peaks) == leaf_count(earlier) + (1 << last.height)
  if earlier.size > 0 {
    last_peak_is_lowest_bit(earlier)
    add_lower_bit(leaf_count(earlier), earlier[earlier.size - 1].height, last.height)
  }
}

proof fn add_lower_bit(count: Count, lowest: Height, added: Height) {
  require count % (2 << lowest) == 1 << lowest, added < lowest
  claim (count + (1 << added)) % (2 << added) == 1 << added by bits
}

proof fn bit_is_clear(word: u64, bit: Height) {
  require Int(word % (u64(2) << bit)) == 0
  claim not has_bit(word, bit)

  prove word & ((u64(2) << bit) - 1) == 0 by bits
  prove (word >> bit) & 1 == 0 by bits
}

proof fn add_lower_bit_keeps_others(count: Count, lowest: Height, added: Height, bit: Height) {
  require count % (2 << lowest) == 1 << lowest, added < lowest
  claim has_bit(u64(count + (1 << added)), bit) == (has_bit(u64(count), bit) or bit == added)

  prove count % (2 << added) == 0 by bits

  bit_is_clear(u64(count), added)
  prove u64(count + (1 << added)) == u64(count) | (u64(1) <<% added) by bits

  set_bit_if(u64(count), added, true)
}

proof fn bits_of_leaf_count(peaks: [Subtree], height: Height) {
  require is_descending(peaks), leaf_count(peaks) <= max_count
  decreases peaks.size
  claim peaks.any(peak => peak.height == height) == has_bit(u64(leaf_count(peaks)), height)

  if peaks.size > 0 {
    earlier = peaks[..peaks.size - 1]
    last = peaks[peaks.size - 1]
    prove leaf_count(peaks) == leaf_count(earlier) + (1 << last.height)
    if earlier.size > 0 {
      bits_of_leaf_count(earlier, height)
      last_peak_is_lowest_bit(earlier)
      add_lower_bit_keeps_others(
        leaf_count(earlier),
        earlier[earlier.size - 1].height,
        last.height,
        height,
      )
    }
  }
}
