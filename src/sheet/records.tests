fn three_rows() -> Rows {
  Rows { ends: [[0, 0, 10, 20], [-30, 40, 50, 60], [0, 0, 10, 20]], lines: [1, 2, 5] }
}

test "a record with any bit changed isn't given back" {
  places: List<u32> = [2, 0, 1]
  packed = Records.new(three_rows(), places)
  expect packed.give_back(three_rows(), places)
  for bit in 0..packed.fields.sum(field => field.mask.bit_width()) {
    for index in 0..3 {
      var damaged = copy packed
      damaged.bytes[index * packed.record_size + bit / 8] ^= u8(1 << (bit % 8))
      expect not damaged.give_back(three_rows(), places)
    }
  }
}

test "a row that's packed over another, or past the last place, is missed" {
  places: List<u32> = [u32(each(1, 3)), 0, 1]
  expect not Records.new(three_rows(), places).give_back(three_rows(), places)
}
