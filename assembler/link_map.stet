// Where a link put each export, and each source line's bytes.
import ../core/isa { Target }

pub data Origin { module: Text, line: Int }

pub Origin is Shown {
  fn text(self) -> Text { "line {@line} of `{@module}`" }
}

// Some bytes of the image, and the line that placed them. `module` is a position in the link.
internal data Span { start: Int, end: Int, module: Size, line: Int }

// The spans are in order, and don't overlap.
pub type LinkMap {
  internal exports: Map<Text, u32>,
  internal module_names: List<Text>,
  internal spans: List<Span>,
} where every span in spans { span.module < module_names.size }

pub LinkMap is Equal

// Returns an export's value, with its set's bit if it's on an instruction.
pub fn LinkMap.value_of(self, name: Str) -> u32? { @exports.get(name) }

// Returns the line that placed the byte at an address or a target, such as `fault.at.bits()`.
pub fn LinkMap.origin_of(self, place: u32) -> Origin? {
  address = Int(Target.from_bits(place).address)
  span = try @spans.get(@spans.partition_point(each => each.end <= address))
  if address < span.start { return none }
  Origin { module: @module_names[span.module], line: span.line }
}
