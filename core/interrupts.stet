// The interrupt controller.
import ./flags { Flags }
import ./header { Line }
import ./isa { Target }

// What an interrupt's exit restores. Frames are kept in the core and not on the stack, so neither
// set needs to know the other's layout, and no store can change the set that an exit resumes in.
pub data Frame { line: Line, resume: Target, flags: Flags }

// `pending` has a bit for each line. Each frame is more urgent than the one before it, so there
// are no more frames than lines.
pub type Interrupts { pub is_enabled: Bool, pending: u8, pub readonly frames: List<Frame> }

pub fn Interrupts.new() -> Interrupts { Interrupts { is_enabled: true, pending: 0, frames: [] } }

pub fn Interrupts.raise(edit self, line: Line) { @pending |= u8(1) << line }

// The line whose handler should start now, if there is one.
pub fn Interrupts.due(self) -> Line? {
  if @pending == 0 or not @is_enabled { return none }
  line = @pending.trailing_zeros()
  if @frames.last() is some(active) and active.line <= line { none } else { line }
}

pub fn Interrupts.enter(edit self, frame: Frame) {
  @pending &= ~(u8(1) << frame.line)
  @frames.push(frame)
}

pub fn Interrupts.exit(edit self) -> Frame? {
  frame = try @frames.pop()
  @is_enabled = true  // They were enabled in the code that was interrupted.
  frame
}
