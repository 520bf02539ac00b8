// The interrupt controller.
import ./flags { Flags }
import ./header { Line, line_count }
import ./isa { Target }

// What an interrupt's exit restores. Frames are kept in the core and not on the stack, so neither
// set needs to know the other's layout, and no store can change the set that an exit resumes in.
pub data Frame { line: Line, resume: Target, flags: Flags }

// `pending` has a bit for each line.
pub type Interrupts { pub is_enabled: Bool, pending: u8, pub readonly frames: List<Frame> }
  // Each frame is more urgent than those before it, so no image can pile up more than eight.
  claim every inner, frame in @frames {
    frame.line + inner < line_count and every outer in 0..inner { frame.line < @frames[outer].line }
  }

pub spec fn Interrupts.is_pending(self, line: Line) -> Bool { has_bit(@pending, line) }

// The line is more urgent than every handler that's running.
pub spec fn Interrupts.can_nest(self, line: Line) -> Bool {
  every frame in @frames { line < frame.line }
}

pub fn Interrupts.new() -> Interrupts {
  claim result.is_enabled and result.frames.is_empty()
  claim every line: Line { not result.is_pending(line) }

  Interrupts { is_enabled: true, pending: 0, frames: [] }
}

pub fn Interrupts.raise(edit self, line: Line) {
  claim every each: Line {
    @is_pending(each) == (each == line or (old self).is_pending(each))
  }

  @pending |= u8(1) << line
}

// The line whose handler should start now, if there is one.
pub fn Interrupts.due(self) -> Line? {
  claim every line: Line {
    (result == line)
      == (@is_enabled
        and @is_pending(line)
        and @can_nest(line)
        and every other in 0..line { not @is_pending(other) })
  }

  if @pending == 0 or not @is_enabled { return none }
  line = @pending.trailing_zeros()
  if @frames.last() is some(active) and active.line <= line { none } else { line }
}

pub fn Interrupts.enter(edit self, frame: Frame) {
  proved require @can_nest(frame.line)

  claim every each: Line {
    @is_pending(each) == (each != frame.line and (old self).is_pending(each))
  }

  @pending &= ~(u8(1) << frame.line)
  @frames.push(frame)
}

pub fn Interrupts.exit(edit self) -> Frame? {
  frame = try @frames.pop()
  @is_enabled = true  // They were enabled in the code that was interrupted.
  frame
}
