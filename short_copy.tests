test "every size is copied whole, and the bytes around it are left alone" {
  for size in 0..=600 {
    from = List.filled_by(size, i => u8(1 + i % 251))
    var to = List.filled(size + 2, u8(0))
    copy_bytes(edit to[1..size + 1], from)
    expect to[1..size + 1] == from and to[0] == 0 and to[size + 1] == 0
  }
}
