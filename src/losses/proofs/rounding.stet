// The stops' tonnes add up across groups.
part of rounding

proof fn stop_tonnes_join(a: [Loss], of_a: [Size], b: [Loss], of_b: [Size]) {
  require a.size == of_a.size and b.size == of_b.size
  claim stop_tonnes(a + b, of_a + of_b) == stop_tonnes(a, of_a) + stop_tonnes(b, of_b)

  if b.size > 0 {
    last = b.size - 1
    stop_tonnes_join(a, of_a, b[..last], of_b[..last])
    stop_tonnes_of_last(b, of_b)
  }
}

proof fn stop_tonnes_of_last(losses: [Loss], tonnes: [Size]) {
  require losses.size == tonnes.size > 0

  spec last = losses.size - 1
  claim stop_tonnes(losses, tonnes)
    == stop_tonnes(losses[..last], tonnes[..last])
      + if losses[last].is_stop { Int(tonnes[last]) } else { 0 }
}
