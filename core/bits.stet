// Steps on bits and hashes that both tables take.

// Clears the lowest bit that is set, and returns its position.
pub inline fn take_lowest(edit mask: u32) -> Int {
  claim 0 <= result < 32 and has_bit(old mask, result) and mask < old mask
  claim every at in 0..32 {
    has_bit(mask, at) == (has_bit(old mask, at) and at != result)
  }

  claim mask.count_ones() == (old mask).count_ones() - 1

  lowest = mask.trailing_zeros()
  mask &= mask - 1
  lowest
}

// Chooses one of `count` places by the top of a hash.
pub fn scale(hash: u64, count: Size) -> Int {
  claim 0 <= result and (result < count or count == 0)

  Int(hash.mul_high(u64(count)))
}
