// Counts what a run did, and works out what its crossings cost.
import ./flags { Flags }
import ./isa { Isa }

// What moved control.
pub type Cause = jump | call | return_from_call | interrupt | interrupt_exit

// The cycles that a crossing stalls for. By default the byte decoder takes longer to refill, since
// it has to find where its instructions end.
pub data Prices { into_byte: u32 = 3, into_word: u32 = 2, flag_translation: u32 = 1 }

const cause_count = Cause.all.size

pub type Tally {
  instruction_counts: [Int; 2] = [0; 2],
  crossing_counts: [[Int; cause_count]; 2] = [[0; cause_count]; 2],

  // The crossings that handed over a subtraction's flags, and so inverted the carry.
  pub readonly flag_translations: Int = 0,
}

pub Tally is Equal

pub fn empty() -> Tally { Tally {} }

// The instructions that a set has completed. A halt or a fault isn't one.
pub fn Tally.instructions(self, isa: Isa) -> Int { @instruction_counts[Int(isa)] }

pub fn Tally.crossings(self, into: Isa, cause: Cause) -> Int {
  @crossing_counts[Int(into)][Int(cause)]
}

pub fn Tally.crossings_into(self, isa: Isa) -> i128 {
  claim result
    == @crossings(isa, :jump)
      + @crossings(isa, :call)
      + @crossings(isa, :return_from_call)
      + @crossings(isa, :interrupt)
      + @crossings(isa, :interrupt_exit)

  var total: i128 = 0
  for count in @crossing_counts[Int(isa)] { total += count }
  total
}

pub fn Tally.crossing_cycles(self, prices: Prices = Prices {}) -> i128 {
  @crossings_into(:byte) * prices.into_byte
    + @crossings_into(:word) * prices.into_word
    + i128(@flag_translations) * prices.flag_translation
}

// These three aren't methods, so that the package's users don't get them with the type.
pub fn count_instructions(edit tally: Tally, isa: Isa, count: Size) {
  increase(edit tally.instruction_counts[Int(isa)], count)
}

pub fn count_crossing(edit tally: Tally, into: Isa, cause: Cause, flags: Flags) {
  increase(edit tally.crossing_counts[Int(into)][Int(cause)], 1)

  // An interrupt's exit gives a set its own flags back, so there's nothing to translate.
  if cause is not :interrupt_exit {
    increase(edit tally.flag_translations, Int(flags.from_subtraction))
  }
}

pub fn add(edit tally: Tally, other: Tally) {
  spec before = old tally

  claim tally.flag_translations == before.flag_translations + other.flag_translations
  claim every isa: Isa {
    tally.instructions(isa) == before.instructions(isa) + other.instructions(isa)
      and every cause: Cause {
        tally.crossings(isa, cause) == before.crossings(isa, cause) + other.crossings(isa, cause)
      }
  }

  for isa in 0..Isa.all.size {
    increase(edit tally.instruction_counts[isa], other.instruction_counts[isa])
    for cause in 0..cause_count {
      increase(edit tally.crossing_counts[isa][cause], other.crossing_counts[isa][cause])
    }
  }

  increase(edit tally.flag_translations, other.flag_translations)
}

// This is the package's only panic. It would take centuries of running to reach it.
pub inline fn increase(edit count: Int, amount: Int) {
  count = count.checked_add(amount) else panic("a count has reached 2^63")
}
