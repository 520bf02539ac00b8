// What can be wrong with a line of assembly.

pub type Mistake =
  | no_isa
  | no_entry
  | unknown_directive(Text)
  | unknown_instruction(Text)
  | wrong_operands(Text)
  | bad_operand(Text)
  | foreign_register(Text)
  | register_as_value(Text)
  | bad_label(Text)
  | unknown_label(Text)
  | defined_twice(Text)
  | export_not_defined(Text)
  | import_is_defined(Text)
  | import_outside_module(Text)
  | out_of_range(low: Int, high: Int)
  | branch_too_far
  | image_too_large(max_image_size: Size)

pub Mistake is Shown {
  fn text(self) -> Text {
    match self {
      :no_isa => "choose an instruction set first, with `.isa byte` or `.isa word`"
      :no_entry => "the source has no instruction to start at, and no `.entry`"
      :unknown_directive(name) => "there's no directive `{name}`"
      :unknown_instruction(name) => "there's no `{name}` in this instruction set"
      :wrong_operands(name) => "`{name}` doesn't take these operands"
      :bad_operand(text) => "can't read the operand `{text}`"
      :foreign_register(name) => "only the other instruction set has the name `{name}`"
      :register_as_value(name) => "`{name}` is a register, but only a number or a label can go here"
      :bad_label(name) => "`{name}` can't be a label's name"
      :unknown_label(name) => "there's no label `{name}`"
      :defined_twice(name) => "`{name}` is defined twice"
      :export_not_defined(name) => "there's no label `{name}` to export"
      :import_is_defined(name) => "`{name}` is imported, but it's defined here"
      :import_outside_module(name) =>
        "only a module can import `{name}`, so use assemble_module and link"
      :out_of_range(low, high) => "the number has to be from {low} to {high}"
      :branch_too_far => "the target is out of a branch's reach, so put it in a register with `li`"
      :image_too_large(max_image_size) =>
        "the image doesn't fit in max_image_size ({max_image_size})"
    }
  }
}

pub data BadSource { line: Int, mistake: Mistake }

pub BadSource is Shown {
  fn text(self) -> Text { "line {@line}: {@mistake}" }
}
