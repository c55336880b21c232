expect scanlines(2, [9, 9, 9, 255, 10, 8, 9, 255, 1, 2, 3, 255, 1, 2, 3, 255])
  == [1, 9, 9, 9, 1, 255, 0, 1, 1, 2, 3, 0, 0, 0]

// Every PNG ends with these bytes.
expect assemble(1, [], "").ends_with([0, 0, 0, 0, 'I', 'E', 'N', 'D', 0xae, 0x42, 0x60, 0x82])

test "a note reads back" (note: Text, compressed: List<u8>) {
  expect note_in(assemble(4, compressed, note)) == some(note.bytes)
}

expect note_in(assemble(4, [], "a note")[..60]) is none
