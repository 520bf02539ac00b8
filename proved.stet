// The rules that take several calls to state. This file is only here for its proofs.
import ./core/alu
import ./core/isa { Isa }

spec fn signed(value: u32) -> Int {
  if value < 0x8000_0000 { value } else { value - 0x1_0000_0000 }
}

pub proof fn a_comparison_means_the_same_to_both_sets(left: u32, right: u32, tester: Isa) {
  spec flags = alu.subtract(left, right, false).flags

  claim flags.meet(:equal, tester) == (left == right)
  claim flags.meet(:not_equal, tester) == (left != right)
  claim flags.meet(:below, tester) == (left < right)
  claim flags.meet(:below_or_equal, tester) == (left <= right)
  claim flags.meet(:above, tester) == (left > right)
  claim flags.meet(:above_or_equal, tester) == (left >= right)
  claim flags.meet(:less, tester) == (signed(left) < signed(right))
  claim flags.meet(:less_or_equal, tester) == (signed(left) <= signed(right))
  claim flags.meet(:greater, tester) == (signed(left) > signed(right))
  claim flags.meet(:greater_or_equal, tester) == (signed(left) >= signed(right))
}

// One set can begin a long sum or difference, and the other can finish it.
pub proof fn no_carry_is_lost_or_invented(left: u32, right: u32, extra: Bool, reader: Isa) {
  claim alu.add(left, right, extra).flags.carry(reader) == (left + right + Int(extra) > 0xffff_ffff)
  claim alu.subtract(left, right, extra).flags.borrow(reader) == (left < right + Int(extra))
}
