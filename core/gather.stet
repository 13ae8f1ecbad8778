// Copies readings of one width from scattered places to the end of a list.

// Where a byte of the gathered readings comes from.
pub spec fn source_of(starts: [u64], offset: Int, width: Int, byte: Int) -> Int {
  opaque
  Int(starts.get(byte / max(width, 1)) else 0) + offset + byte % max(width, 1)
}

// Adds the reading that's `offset` bytes after each start.
pub inline fn gather(source: [u8], starts: [u64], offset: Size, width: Size, edit bytes: List<u8>) {
  proved require width > 0, every start in starts { start + offset + width <= source.size }
  claim bytes.size == old bytes.size + starts.size * width and (old bytes).is_prefix_of(bytes)
  claim every at in old bytes.size..bytes.size {
    bytes[at] == source.get(source_of(starts, offset, width, at - old bytes.size))
  }

  for start in starts {
    at = Int(start) + offset
    bytes.extend(source[at..at + width])
  }
}
