// Why a link can be refused.
import ../core/header { Line }

// `first` and `second` are the names of modules. A `label` is a label's name, and so is a `target`,
// unless the branch is to a number.
pub type BadLink =
  | module_named_twice(module: Text)
  | exported_twice(label: Text, first: Text, second: Text)
  | import_not_exported(label: Text, module: Text)
  | entry_not_exported(label: Text)
  | two_entries(first: Text, second: Text)
  | two_handlers(interrupt: Line, first: Text, second: Text)
  | nothing_to_start_at
  | does_not_fit(label: Text, module: Text, line: Int)
  | out_of_reach(target: Text, module: Text, line: Int)
  | too_large(max_image_size: Size)

pub BadLink is Shown {
  fn text(self) -> Text {
    match self {
      :module_named_twice(module) => "two modules are named `{module}`"
      :exported_twice(label, first, second) => "`{first}` and `{second}` both export `{label}`"
      :import_not_exported(label, module) => "`{module}` imports `{label}`, which nobody exports"
      :entry_not_exported(label) => "the entry is `{label}`, which nobody exports"
      :two_entries(first, second) => "`{first}` and `{second}` both have an `.entry`"
      :two_handlers(interrupt, first, second) =>
        "`{first}` and `{second}` both have a handler for interrupt {interrupt}"
      :nothing_to_start_at => "no module has an instruction to start at, or an `.entry`"
      :does_not_fit(label, module, line) =>
        "line {line} of `{module}`: `{label}` doesn't fit its field"
      :out_of_reach(target, module, line) =>
        "line {line} of `{module}`: `{target}` is out of a branch's reach"
      :too_large(max_image_size) => "the image doesn't fit in max_image_size ({max_image_size})"
    }
  }
}
