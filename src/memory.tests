type Address = Int where -2 <= it <= 30
data Store { address: Address, width: Width, value: Int }

test "memory acts as a plain list of bytes" (data: List<u8>, stores: List<Store>) {
  var memory = Memory(8, data), model = concat([[u8(0); 8], data])
  for Store { address, width, value } in stores {
    size = 1 << Int(width)
    if address < 0 or address + size > model.size {
      expect memory.locate(address, width) fails :outside_memory(_)
    } else if address % size != 0 {
      expect memory.locate(address, width) fails :misaligned(_)
    } else {
      access = memory.locate(address, width)
      expected = concat([model[address..address + size], [u8(0); 8]]).load_le64(0)
      expect access.value_in(memory.words[access.word]) == Int.wrap(expected)

      memory.write(access.word, Change.store(access.patch_for(value)))
      for i in 0..size { model[address + i] = u8.wrap(value >> (8 * i)) }
    }

    expect memory.bytes() == model
  }
}

test "the farthest addresses, and the unused end of the last word, are outside memory" {
  memory = Memory(8, "abc")
  address = each(Int.min_value(), Int.max_value(), 8)
  expect memory.locate(address, :four) fails :outside_memory(_)
}
