; One firm's sort routine, in byte code, is given the other firm's comparison, in word code.
; The verdict comes back in the flags. Meanwhile a clock ticks, and word code handles it.
.vector 0, tick

numbers: .u32 907, 12, 4000000000, 55, 3, 2147483648, 610, 89

.isa word
main:
  mov r4, 1987            ; Byte code can't name r4, so it's safe here.
  mov r0, numbers
  add r1, r0, 32
  li r2, compare
  bl sort
  halt

compare:
  cmp r0, r1              ; This clears the carry if r0 is lower.
  ret

tick:
  adds r14, r14, 1
  rfe

.isa byte
; Sorts the words from address a up to address b by insertion, calling c to compare two.
sort:
  mov d, a
  mov x, a
  mov z, b
next_item:
  add x, 4
  cmp x, z
  jae sorted
  mov y, x
  ld b, [y]
make_room:
  ld a, [y-4]
  call c
  jbe insert              ; This expects the carry to be set if a is lower.
  st a, [y]
  sub y, 4
  cmp y, d
  jne make_room
insert:
  st b, [y]
  jmp next_item
sorted:
  ret
