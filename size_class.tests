test "each class starts just after the one before it" {
  var smallest = 1
  for class in 0..class_count {
    expect class_of(smallest) == class and class_of(largest_in(class)) == class
    smallest = largest_in(class) + 1
  }

  expect largest_in(class_count - 1) == max_bytes
}

test "a larger size is never in an earlier class" (a: ByteCount, b: ByteCount) {
  if 0 < a <= b { expect class_of(a) <= class_of(b) }
}
