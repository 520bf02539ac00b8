// Saving a module loses nothing.
import ../assembler/module { Module }

// It's the same module in every way, so it links to the same image and map.
pub fn a_saved_module_reads_back(saved: Module) -> Module {
  claim succeeds and identical(result, saved)

  proof maps_go_by_entries()
  Module.from_bytes(saved.to_bytes())
}
