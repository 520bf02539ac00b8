// Links random modules beside a model, which lays them out by itself, and pastes them into one
// source with a number in place of each label.
import duocore { BadLink, BadSource, Module, Origin }
import random { Rng }

type Kind = not_code | byte | word | word_binary

// Each has its size, and a `?` where a value goes.
const statements: List<(Kind, Text, Int)> = [
  (:not_code, ".u8 1, 2, 3", 3),
  (:not_code, ".u32 7, ?", 8),
  (:not_code, ".space 0", 0),
  (:not_code, ".space 32700", 32700),
  (:byte, "nop", 1),
  (:byte, "call ?", 5),
  (:byte, "add a, ?", 6),
  (:byte, "ld a, [b+?]", 6),
  (:byte, "st al, [b-?]", 6),
  (:word, "ret", 4),
  (:word, "mov r1, ?", 4),
  (:word, "movt r2, ?", 4),
  (:word, "li r3, ?", 8),
  (:word, "cmp r4, ?", 4),
  (:word, "adds r5, r6, ?", 4),
  (:word, "strb r7, [r8-?]", 4),
  (:word, "bne ?", 4),
  (:word, "bl ?", 4),
  (:word_binary, ".inst 0x11000000, -1", 8),
]

// Every module's labels are `own0` and so on, and module 2 also exports them as `m2_0` and so on.
// The last is at the module's end.
data Statement { kind: Kind, text: Text, size: Int, operand: Operand }
type Operand = own(Int) | theirs(module: Int, label: Int) | number(Int)
data Draft { id: Int, statements: List<Statement> }

fn random_drafts(edit rng: Rng) -> List<Draft> {
  counts = List.filled_by(1 + rng.below(4), _ => rng.below(5))
  var drafts = List<Draft>()
  for id, count in counts {
    var draft = Draft { id, statements: [] }
    for _ in 0..count {
      (kind, text, size) = statements[rng.below(statements.size)]
      owner = rng.below(counts.size)
      label = rng.below(counts[owner] + 1)
      var operand: Operand = if owner == id { :own(label) } else { :theirs(owner, label) }
      if rng.below(4) == 0 { operand = :number(rng.below(100)) }
      draft.statements.push(Statement { kind, text, size, operand })
    }

    drafts.push(draft)
  }

  rng.shuffle(edit drafts)
  drafts
}

fn Operand.spelling(self) -> Text {
  match self {
    :own(label) => "own{label}"
    :theirs(module, label) => "m{module}_{label}"
    :number(number) => "{number}"
  }
}

// This takes two lines.
fn Statement.source(self, value: Str) -> Text {
  "{if @kind is :not_code | :word_binary { "" } else { ".isa {@kind.name}" }}\n{@text.replace("?", value)}\n"
}

fn line_of(statement: Int) -> Int { 4 * statement + 4 }

fn Draft.module(self) -> Module {
  var source = "", imports = ""
  for index in 0..=@statements.size {
    source.add("own{index}:\nm{@id}_{index}: .export m{@id}_{index}\n")
    statement = @statements.get(index) else break
    source.add(statement.source(statement.operand.spelling()))
    if statement.operand is :theirs(_, _) {
      imports.add(".import {statement.operand.spelling()}\n")
    }
  }

  Module.from_bytes(duocore.assemble_module(source + imports).to_bytes())
}

data Layout {
  values: Map<(Int, Int), Int> = Map(),                // These are by module and label.
  origins: List<(Int, Int)?> = List.filled(36, none),  // Each byte's module and line.
  gaps: List<Int> = [],
}

fn lay_out(drafts: [Draft]) -> Layout {
  var layout = Layout {}
  for position, draft in drafts {
    end = layout.origins.size
    if position > 0 { layout.origins.grow_by(4, none) }
    while layout.origins.size % 4 != 0 { layout.origins.push(none) }
    layout.gaps.push(layout.origins.size - end)
    for index, statement in draft.statements {
      is_word = statement.kind is :word | :word_binary
      while is_word and layout.origins.size % 4 != 0 { layout.origins.push(none) }
      layout.values[(draft.id, index)] = layout.origins.size + if is_word { 0x8000_0000 } else { 0 }
      layout.origins.grow_by(statement.size, (draft.id, line_of(index)))
    }

    layout.values[(draft.id, draft.statements.size)] = layout.origins.size
  }

  layout
}

// Also returns the refusal that a mistake on each line would stand for.
fn paste(drafts: [Draft], layout: Layout) -> (Text, Map<Int, BadLink>) {
  var source = ".entry {layout.values[(0, 0)]}\n", refusals = Map<Int, BadLink>()
  for position, draft in drafts {
    source.add(".space {layout.gaps[position]}\n")
    for index, statement in draft.statements {
      value = match statement.operand {
        :own(label) => layout.values[(draft.id, label)]
        :theirs(module, label) => layout.values[(module, label)]
        :number(number) => number
      }

      source.add(statement.source("{value}"))
      refusals[source.count("\n")] =
        :does_not_fit(statement.operand.spelling(), "m{draft.id}", line_of(index))
    }
  }

  (source, refusals)
}

// Returns whether the modules linked.
fn compare_with_model(drafts: [Draft]) -> Bool {
  modules = drafts.map(draft => ("m{draft.id}", draft.module()))
  layout = lay_out(drafts)
  (source, refusals) = paste(drafts, layout)
  image = duocore.assemble(source) catch BadSource(bad) {
    expect duocore.link(modules, "m0_0") fails BadLink(refusal) and refusal == refusals[bad.line]
    return false
  }

  linked = duocore.link(modules, "m0_0", image.size)
  expect linked.image == image
  expect duocore.link(modules, "m0_0", image.size - 1) fails :too_large(_)
  for (module, label), value in layout.values {
    expect linked.map.value_of("m{module}_{label}") == u32(value)
    expect linked.map.value_of("own{label}") is none
  }

  for address in 0..image.size + 4 {
    origin = (layout.origins.get(address) else none)
    expect linked.map.origin_of(u32(address))
      == origin.map(((id, line)) => Origin { module: "m{id}", line })
  }

  true
}

test "random modules in a random order link as the model does" {
  var rng = random.new(1), links = 0
  for _ in 0..600 {
    if compare_with_model(random_drafts(edit rng)) { links += 1 }
  }

  expect 200 < links < 500
}

test "random modules link as the model does, from any seed" (seed: u64) {
  var rng = random.new(seed)
  _ = compare_with_model(random_drafts(edit rng))
}
