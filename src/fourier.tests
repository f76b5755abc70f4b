// The power at `cycles` per `size` samples, straight from the definition.
fn plain_power(block: [F64], size: Int, cycles: Int) -> F64 {
  var real = 0.0, imaginary = 0.0
  for i, sample in block {
    angle = 2.0 * pi * F64(i * cycles) / F64(size)
    real += sample * angle.cos()
    imaginary += sample * angle.sin()
  }

  real * real + imaginary * imaginary
}

test "the fast transform agrees with the definition" (samples: [i8]) {
  block = samples.map(sample => F64(sample) / 128.0)
  var fourier = Fourier(block.size)
  var powers = List.filled(fourier.size, 0.0)

  // The first block must leave nothing behind for the second.
  fourier.measure(List.filled(fourier.size, 1.0), edit powers)
  fourier.measure(block, edit powers)
  for cycles, power in powers {
    expect (power - plain_power(block, fourier.size, cycles)).abs() < 1e-8
  }
}

test "a block is padded to the next power of two" {
  expect [1, 2, 3, 1024, 1025].map(length => Fourier(length).size) == [1, 2, 4, 1024, 2048]
}
