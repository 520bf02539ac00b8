// The flags, and how each instruction set sees them.
//
// The sets agree about the carry except after a subtraction, where the byte set's carry means
// "borrowed" and the word set's means "didn't borrow". So the core remembers whether the flags came
// from a subtraction, and the carry is translated as it's read. A crossing has nothing to rewrite.
import ./isa { Isa }

pub data Flags {
  zero: Bool = false,
  negative: Bool = false,
  overflow: Bool = false,
  carry_or_borrow: Bool = false,
  from_subtraction: Bool = false,
}

// What a branch can test. `below` and `above` are unsigned, and `less` and `greater` are signed.
pub type Condition =
  | always
  | equal
  | not_equal
  | below
  | below_or_equal
  | above
  | above_or_equal
  | less
  | less_or_equal
  | greater
  | greater_or_equal
  | negative
  | not_negative
  | overflow
  | no_overflow

// The carry flag as code of this set sees it.
pub fn Flags.carry(self, isa: Isa) -> Bool {
  match isa {
    :byte => @carry_or_borrow
    :word => @carry_or_borrow != @from_subtraction
  }
}

// Whether code of this set reads its carry flag as a borrow.
pub fn Flags.borrow(self, isa: Isa) -> Bool {
  match isa {
    :byte => @carry(isa)
    :word => not @carry(isa)
  }
}

pub fn Flags.meet(self, condition: Condition, isa: Isa) -> Bool {
  match condition {
    :always => true
    :equal => @zero
    :not_equal => not @zero
    :below => @borrow(isa)
    :below_or_equal => @borrow(isa) or @zero
    :above => not @borrow(isa) and not @zero
    :above_or_equal => not @borrow(isa)
    :less => @negative != @overflow
    :less_or_equal => @negative != @overflow or @zero
    :greater => @negative == @overflow and not @zero
    :greater_or_equal => @negative == @overflow
    :negative => @negative
    :not_negative => not @negative
    :overflow => @overflow
    :no_overflow => not @overflow
  }
}

// Where each flag is in a set's status word. Both have a bit for `from_subtraction`, or a
// comparison would lose its meaning if it were saved and restored before a crossing.
data StatusMasks { zero: u32, negative: u32, overflow: u32, carry: u32, subtraction: u32 }

fn status_masks(isa: Isa) -> StatusMasks {
  match isa {
    :byte => StatusMasks {
      carry: 1 << 0,
      subtraction: 1 << 1,
      zero: 1 << 6,
      negative: 1 << 7,
      overflow: 1 << 11,
    }
    :word => StatusMasks {
      negative: 1 << 31,
      zero: 1 << 30,
      carry: 1 << 29,
      overflow: 1 << 28,
      subtraction: 1 << 27,
    }
  }
}

// The flags as code of this set reads them into a register.
pub fn Flags.status(self, isa: Isa) -> u32 {
  masks = status_masks(isa)
  mask_if(@zero, masks.zero)
    | mask_if(@negative, masks.negative)
    | mask_if(@overflow, masks.overflow)
    | mask_if(@carry(isa), masks.carry)
    | mask_if(@from_subtraction, masks.subtraction)
}

pub fn Flags.from_status(status: u32, isa: Isa) -> Flags {
  masks = status_masks(isa)
  carry = (status & masks.carry) != 0
  from_subtraction = (status & masks.subtraction) != 0
  Flags {
    zero: (status & masks.zero) != 0,
    negative: (status & masks.negative) != 0,
    overflow: (status & masks.overflow) != 0,
    carry_or_borrow: carry != (isa is :word and from_subtraction),
    from_subtraction,
  }
}

fn mask_if(is_set: Bool, mask: u32) -> u32 {
  if is_set { mask } else { 0 }
}

pub proof fn saved_flags_come_back_whole(flags: Flags, isa: Isa) {
  claim Flags.from_status(flags.status(isa), isa) == flags
}
