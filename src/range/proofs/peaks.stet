part of peaks

// The last peak is the lowest set bit of the count.
proof fn last_peak_is_lowest_bit(peaks: [Subtree]) {
  require is_descending(peaks), leaf_count(peaks) <= max_count, peaks.size > 0
  decreases peaks.size
  claim leaf_count(peaks) % (2 << peaks[peaks.size - 1].height) == 1 << peaks[peaks.size - 1].height

  earlier = peaks[..peaks.size - 1]
  last = peaks[peaks.size - 1]
  prove leaf_count(peaks) == leaf_count(earlier) + (1 << last.height)
  if earlier.size > 0 {
    last_peak_is_lowest_bit(earlier)
    add_lower_bit(leaf_count(earlier), earlier[earlier.size - 1].height, last.height)
  }
}

proof fn add_lower_bit(count: Count, lowest: Height, added: Height) {
  require count % (2 << lowest) == 1 << lowest, added < lowest
  claim (count + (1 << added)) % (2 << added) == 1 << added by bits
}

proof fn bit_is_clear(word: u64, bit: Height) {
  require Int(word % (u64(2) << bit)) == 0
  claim not has_bit(word, bit)

  prove word & ((u64(2) << bit) - 1) == 0 by bits
  prove (word >> bit) & 1 == 0 by bits
}

proof fn add_lower_bit_keeps_others(count: Count, lowest: Height, added: Height, bit: Height) {
  require count % (2 << lowest) == 1 << lowest, added < lowest
  claim has_bit(u64(count + (1 << added)), bit) == (has_bit(u64(count), bit) or bit == added)

  prove count % (2 << added) == 0 by bits

  bit_is_clear(u64(count), added)
  prove u64(count + (1 << added)) == u64(count) | (u64(1) <<% added) by bits

  set_bit_if(u64(count), added, true)
}

proof fn bits_of_leaf_count(peaks: [Subtree], height: Height) {
  require is_descending(peaks), leaf_count(peaks) <= max_count
  decreases peaks.size
  claim peaks.any(peak => peak.height == height) == has_bit(u64(leaf_count(peaks)), height)

  if peaks.size > 0 {
    earlier = peaks[..peaks.size - 1]
    last = peaks[peaks.size - 1]
    prove leaf_count(peaks) == leaf_count(earlier) + (1 << last.height)
    if earlier.size > 0 {
      bits_of_leaf_count(earlier, height)
      last_peak_is_lowest_bit(earlier)
      add_lower_bit_keeps_others(
        leaf_count(earlier),
        earlier[earlier.size - 1].height,
        last.height,
        height,
      )
    }
  }
}

proof fn aligned_subtree_fits(range: Range, height: Height) {
  claim if range.count % (1 << height) == 0 and range.peaks.last() is some(last) {
    height <= last.height
  }

  if range.count % (1 << height) == 0 and range.peaks.last() is some(last) {
    last_peak_is_lowest_bit(range.peaks)
    lowest_bit_limits_alignment(range.count, last.height, height)
  }
}

proof fn lowest_bit_limits_alignment(count: Count, lowest: Height, height: Height) {
  require count % (2 << lowest) == 1 << lowest, count % (1 << height) == 0
  claim height <= lowest by bits
}

proof fn aligned_to_lowest_bit(count: Count, lowest: Height) {
  require count % (2 << lowest) == 1 << lowest
  claim count % (1 << lowest) == 0 by bits
}

proof fn lowest_bit_is_unique(count: Count, a: Height, b: Height) {
  require count % (2 << a) == 1 << a, count % (2 << b) == 1 << b
  claim a == b

  aligned_to_lowest_bit(count, a)
  aligned_to_lowest_bit(count, b)
  lowest_bit_limits_alignment(count, a, b)
  lowest_bit_limits_alignment(count, b, a)
}

pub proof fn same_count_same_heights(a: [Subtree], b: [Subtree]) {
  require is_descending(a), is_descending(b), leaf_count(a) == leaf_count(b) <= max_count
  decreases a.size
  claim a.size == b.size and every at in 0..a.size { a[at].height == b[at].height }

  if a.last() is some(last) {
    prove leaf_count(a) == leaf_count(a[..a.size - 1]) + (1 << last.height)
  }

  if b.last() is some(last) {
    prove leaf_count(b) == leaf_count(b[..b.size - 1]) + (1 << last.height)
  }

  if a.size > 0 and b.size > 0 {
    last_peak_is_lowest_bit(a)
    last_peak_is_lowest_bit(b)
    lowest_bit_is_unique(leaf_count(a), a[a.size - 1].height, b[b.size - 1].height)
    same_count_same_heights(a[..a.size - 1], b[..b.size - 1])
  }
}

proof fn same_leaves_same_peaks(a: [Subtree], b: [Subtree], leaves: [Hash]) {
  require is_descending(a), is_descending(b), leaf_count(a) == leaf_count(b) <= max_count
  require match_leaves(a, leaves, 0), match_leaves(b, leaves, 0)
  decreases a.size
  claim a == b

  same_count_same_heights(a, b)
  if a.last() is some(last) {
    prove leaf_count(a) == leaf_count(a[..a.size - 1]) + (1 << last.height)
    prove leaf_count(b) == leaf_count(b[..b.size - 1]) + (1 << last.height)
    same_leaves_same_peaks(a[..a.size - 1], b[..b.size - 1], leaves)
  }
}

proof fn lowest_bit_is_trailing_zeros(count: Count, lowest: Height) {
  require count % (2 << lowest) == 1 << lowest
  claim count.trailing_zeros() == lowest by bits
}
