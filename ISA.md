# The two instruction sets

## What they share
Registers are 32 bits wide, and arithmetic wraps. Memory is little-endian, and data needn't be aligned. An opcode that isn't listed here is illegal, and bits that an instruction doesn't use are ignored.

### Registers
| In the register file | The byte set's name | The word set's name |
|-|-|-|
| r0, r1, r2, r3 | `a`, `b`, `c`, `d`. Bits 0 to 7 are the lanes `al` to `dl`, and bits 8 to 15 are `ah` to `dh` | `r0` to `r3` |
| sp | `sp` | `sp` |
| x, y, z | `x`, `y`, `z` | None |
| r4 to r14 | None | `r4` to `r14` |

### Targets and calls
A target is 32 bits: bit 31 is 0 for byte code and 1 for word code, and the rest is the address. Every jump, call and return goes to a target, so any of them can cross. A conditional jump crosses only if it's taken.

A push subtracts 4 from sp and stores there. A call pushes the target of the next instruction, and a return pops one. `push sp` and `call sp` use sp's old value, and `pop sp` leaves the popped value in sp.

### Flags
| After | Zero, Negative | Overflow | Carry, to byte code | Carry, to word code | Subtracted |
|-|-|-|-|-|-|
| An addition | By the result | Signed overflow | Carried | Carried | 0 |
| A subtraction or comparison | By the result | Signed overflow | Borrowed | Didn't borrow | 1 |
| Other arithmetic | By the result | 0 | 0 | 0 | 0 |

It doesn't matter which set did the arithmetic: in effect, a crossing inverts Carry if Subtracted is set. Moves, loads, stores and branches leave the flags alone. A shift uses the low five bits of its count.

Each set can copy the flags to and from a register, as a status word whose other bits read as 0:

| Bit of | Carry | Subtracted | Zero | Negative | Overflow |
|-|-|-|-|-|-|
| The byte set | 0 | 1 | 6 | 7 | 11 |
| The word set | 29 | 27 | 30 | 31 | 28 |

A status word only keeps its meaning in the set that read it. A crossing translates the flags, but not a copy of them in a register or in memory. So after `cmp a, a` and `getf c`, word code's `msr r2` leaves Zero clear, as if the two had differed.

### Interrupts
There are eight lines, and 0 is the most urgent. The host or an instruction raises one, and it stays pending until it's taken. Raising a line that's already pending does nothing more.

Before each instruction, the most urgent pending line is taken, if interrupts are enabled and it's more urgent than any handler that's running. The core saves the next instruction's target and the flags in a frame of its own, which isn't in memory, and goes to the line's handler. An exit restores those two and enables interrupts. A handler has to save the registers that it uses.

### Faults
An illegal opcode, misaligned word code, an access outside memory, an interrupt whose handler is 0, an exit outside any handler, and a push outside a stack that the host gave its call are faults. A fault stops the run at that instruction, with nothing changed, and is reported to the host.

## The byte set
Registers are numbered 0 to 7 in the order `a b c d x y z sp`, and lanes in the order `al bl cl dl ah bh ch dh`. A *pair* is a byte with the first operand's number in bits 4 to 6, and the second's in bits 0 to 2. A constant, an offset or a target takes four bytes.

| Opcode | Followed by | Instruction |
|-|-|-|
| 01, 02, 03 | | `hlt`, `nop`, `ret` |
| 04 | target | `call target` |
| 05 | a byte | `int line` raises the line in its low three bits |
| 06, 07, 08 | | `iret` exits a handler, `ei` enables interrupts and `di` disables them |
| 10+r, 18+r | | `push r`, `pop r` |
| 20+r, 28+r | | `jmp r`, `call r` |
| 30+r, 38+r | | `getf r` reads the status word, and `setf r` writes it |
| 40 to 4E | target | `jmp jo jno jb jae je jne jbe ja js jns jl jge jle jg`, as in `jb target` |
| 50 to 5D | pair | `mov add adc sub sbb cmp and or xor test shl shr sar mul`, as in `add r, r` |
| 60 to 6D | pair, constant | The same, as in `add r, constant` |
| 70, 71 | pair, offset | `ld r, [r+offset]` and `st r, [r+offset]` move four bytes |
| 72, 73 | pair, offset | `ld lane, [r+offset]` and `st lane, [r+offset]` move one |
| 74, 75 | pair | `mov r, lane` extends with zeros, and `mov lane, r` takes the low byte |

Arithmetic always sets the flags, and puts its result in the first operand, except for `cmp` (a subtraction) and `test` (an and). `adc` adds Carry, and `sbb` subtracts it. `jb` jumps if Carry is set, and `jbe` if Carry or Zero is.

## The word set
An instruction is one word, at a multiple of 4. Registers are numbered 0 to 15, and sp is 15.

| Bits 31 to 24 | 23 to 20 | 19 to 16 | 15 to 0 |
|-|-|-|-|
| Opcode | `rd` | `rn` | A signed constant `k`, or `rm` in bits 3 to 0 |

In a branch, bit 23 is the target's set (1 for word code), and bits 22 to 0 are a signed distance in bytes from the branch itself. That reaches 4 MiB each way, and wraps within the 31 bits of an address.

| Opcode | Instruction |
|-|-|
| 10, 11, 12 | `halt`, `nop`, `ret` |
| 13, 14, 15 | `rfe` exits a handler, `mask` disables interrupts and `unmask` enables them |
| 16 | `swi line` raises the line in bits 2 to 0 |
| 20, 21 | `push rd`, `pop rd` |
| 22, 23 | `bx rd` jumps to the target in a register, and `blx rd` calls it |
| 24, 25 | `mrs rd` reads the status word, and `msr rd` writes it |
| 30 to 33 | `ldr str ldrb strb`, as in `ldr rd, [rn+k]`. `ldrb` extends with zeros |
| 38, 39 | `mov rd, rm` and `mov rd, k` |
| 3A | `movt rd, k` replaces the top half of rd. This k is unsigned |
| 3C, 3D | `cmp rn, rm` and `cmp rn, k` |
| 3E, 3F | `tst rn, rm` and `tst rn, k` |
| 40 to 4A | `and eor orr add adc sub sbc mul lsl lsr asr`, as in `add rd, rn, rm` |
| 50 to 5A | The same, setting the flags, as in `adds rd, rn, rm` |
| 60 to 6A | The same with a constant, as in `add rd, rn, k` |
| 70 to 7A | Both, as in `adds rd, rn, k` |
| 80 to 8E | `beq bne bhs blo bmi bpl bvs bvc bhi bls bge blt bgt ble b`, as in `beq target` |
| 8F | `bl target` calls |

`adc` adds Carry, and `sbc` subtracts 1 if Carry is *clear*. `bhs` (or `bcs`) branches if Carry is set, `blo` (or `bcc`) if it's clear, and `bls` if it's clear or Zero is set.

## Images
An image is loaded at address 0, and the rest of memory is zeroed. Its first nine words are targets: the entry, and then the handlers of lines 0 to 7, which the program may change as it runs. At the start interrupts are enabled, sp is the size of memory, and the other registers and the flags are 0.

## Assembly
A line may have a `label:`, then an instruction or a directive, and then a `; comment`. A value is a decimal number, a `0x` number, either of those after a `-`, or a label. An address is `[r]`, `[r+value]` or `[r-value]`.

A label on an instruction is that instruction's target, with its set's bit, so a branch to it needs nothing more. A label on data is a plain address. A label can't have a register's name.

| Write | To |
|-|-|
| `.isa byte`, `.isa word` | Choose the set of the instructions that follow. Word code is aligned with zeros. The processor only changes sets at a branch, so don't let one set's code run on into the other's |
| `.entry value` | Set the entry target. Without it, the image starts at its first instruction |
| `.vector line, value` | Set a line's handler |
| `.u8 number, …`, `.u32 value, …` | Place data |
| `.inst number, …` | Place each number as a word instruction, whether or not it's legal. It takes the numbers that `.u32` takes, but no labels, and neither needs nor changes the choice of `.isa` |
| `.space number` | Place that many zero bytes |
| `.export name` | Offer one of this source's labels to other modules and to the host |
| `.import name` | Use another module's export wherever a label may go, whichever set it's in. Only a module can import |
| `li rd, value` | Load any value in word code, with a `mov` and a `movt` |

## Modules and linking
A module is a source that's been assembled alone. It may mix both sets, or hold only data. `.export` and `.import` may stand on any line, and repeating one changes nothing. Other labels are private. It's a mistake to export a name that the source doesn't define, to import one that it does, or to use one that's neither defined nor imported.

The host gives modules in order, each under a name, and gets an image and a map.
- **Layout.** The first module starts just after the header. Each later one starts at the first multiple of 4 that leaves at least four zero bytes after the one before, so code that runs off its module faults. Nothing follows the last.
- **Values.** Labels take their final values, with their set's bit. Only then is it judged whether one fits its field, or a branch reaches. A label at a module's end is a plain address. A number means the same wherever its module lands, also as a branch's target.
- **The header.** The host may name an export as the entry, which overrides every `.entry`. Otherwise it's the one `.entry`, or without any, the image's first instruction. Any module may set a line's handler.
- **The map** gives each export's value by name. Given an address or a target, it gives the module and the source line that placed that byte. It gives nothing for a private name, the header, gaps between modules, alignment, or an address past the image.

| A link is refused for | With this case of `BadLink` |
|-|-|
| Two modules of one name | `module_named_twice(module)` |
| A name that two modules export | `exported_twice(label, first, second)` |
| An import that nobody exports, even if it's unused | `import_not_exported(label, module)` |
| A host's entry that nobody exports | `entry_not_exported(label)` |
| Two `.entry`s, unless the host names the entry | `two_entries(first, second)` |
| Two handlers for one line | `two_handlers(interrupt, first, second)` |
| No entry and no instruction | `nothing_to_start_at` |
| A value that doesn't fit its field | `does_not_fit(label, module, line)` |
| A branch that can't reach its target | `out_of_reach(target, module, line)` |
| An image that's larger than `max_image_size` | `too_large(max_image_size)` |

## Calls from the host
The host can call a target on a machine that it has loaded, before, between or after its runs. It belongs to neither set, so nothing crosses or is translated on the way from it or back to it.
- **The start.** The return address 0xFFFFFFFF is pushed, and the four arguments go in r0 to r3. The other registers, the flags and memory are as the machine has them. A stack with no room is a fault at the target, and nothing changes.
- **The stack.** The host may give the call its own stack, as a start address and an exclusive end. Then sp starts at the end, before the return address is pushed. During that call, any push, including a call instruction's, that would store a byte outside that range is a fault, which comes before one for an access outside memory. Pops and ordinary stores aren't checked. Given no stack, a call uses the program's.
- **Interrupts.** A routine starts with interrupts enabled, with nothing pending, and in no handler. The program's pending lines wait for the program. Lines that the routine raises are taken as usual, by the handlers that memory names, even a line that's also waiting for the program.
- **The return.** The call ends when a `ret` of either set pops that address from the place where the call pushed it. The `ret` counts as an instruction, in the tally and against the limit. Popped from anywhere else, or jumped to, that value acts as it does outside a call: it's a target in misaligned word code, and faults there. So a routine that moves its return address faults.
- **Failures.** The call fails if the routine faults, halts, or hasn't returned within the limit.
- **Afterwards.** However the call ends, the machine is back at its instruction, with its registers, its flags, its pending lines and its running handlers, and with interrupts enabled or not as they were. What was written to memory stays, and the tally includes the call's work. Any line that the routine left pending is dropped, with or without a handler.
