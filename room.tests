// Returns the sizes at which a collection is shrunk, as its items leave one by one.
fn shrinks(size: Size, thrift: Thrift) -> List<Int> {
  var peak = Peak.new(size), sizes = List<Int>()
  for left in reverse 0..size {
    if peak.fall_to(left, thrift) { sizes.push(left) }
  }

  sizes
}

expect shrinks(15, :usual) == []
expect shrinks(200, :usual) == [50, 12]
expect shrinks(1999, :moving) == []
expect shrinks(4000, :moving) == [2000, 1000]
expect Thrift.gaps.should_shrink(1, 2) and not Thrift.gaps.should_shrink(2, 3)
