// The memory that the host can set aside for a call's pushes.

// It's the bytes from `start` up to, but not including, `end`.
pub data Stack { start: u32, end: u32 }

pub spec fn Stack.has(self, address: Int) -> Bool { @start <= address < @end }

pub fn Stack.has_word_at(self, address: u32) -> Bool {
  @start <= address and Int(address) + 4 <= @end
}
