test "each part of each item is new once in a search" {
  var tried = Tried(2)
  for _ in 0..3 {
    tried.start_search()
    expect tried.add_parts(0, 0b011) == 0b011
    expect tried.add_parts(0, 0b110) == 0b100
    expect tried.add(1)
    expect not tried.add(1)
  }
}
