test "only zeros are left out as a hole" (bits: List<Bool>) {
  expect is_all_zeros(bits.map(bit => if bit { u8(1) } else { u8(0) })) == not bits.has(true)
}
