// The power spectrum of a block of samples, by a radix-2 fast Fourier transform.

import math { pi }

// The tables and scratch space for blocks of one size.
pub type Fourier {
  // The number of samples in a block, which is a power of two.
  pub readonly size: Size,
  bit_reversed: List<Size>,
  // The rotations for the pass that joins transforms of n points are at n..2n.
  cosines: List<F64>,
  sines: List<F64>,
  real: List<F64>,
  imaginary: List<F64>,
}

// Prepares for blocks of up to `length` samples.
pub fn Fourier.new(length: Size) -> Fourier {
  var bit_reversed: List<Size> = [0]
  var cosines: List<F64> = [0.0], sines: List<F64> = [0.0]
  while bit_reversed.size < length {
    half = bit_reversed.size
    for i in 0..half {
      bit_reversed[i] *= 2
      bit_reversed.push(bit_reversed[i] + 1)
      angle = -pi * F64(i) / F64(half)
      cosines.push(angle.cos())
      sines.push(angle.sin())
    }
  }

  size = bit_reversed.size
  zeros = List.filled(size, 0.0)
  Fourier { size, bit_reversed, cosines, sines, real: zeros, imaginary: zeros }
}

// Sets `powers[k]` to the power at k cycles per block. A short block is padded with zeros.
pub fn Fourier.measure(edit self, block: [F64], edit powers: [F64]) {
  require block.size <= @size, powers.size <= @size

  @real.fill(0.0)
  @imaginary.fill(0.0)
  for i, sample in block { @real[@bit_reversed[i]] = sample }

  var half = 1
  while half < @size {
    whole = 2 * half
    for start in 0..@size by whole {
      join_halves(
        edit @real[start..start + whole],
        edit @imaginary[start..start + whole],
        @cosines[half..whole],
        @sines[half..whole],
      )
    }

    half = whole
  }

  for k in 0..powers.size {
    powers[k] = @real[k] * @real[k] + @imaginary[k] * @imaginary[k]
  }
}

// Turns the transforms of the even and the odd samples, side by side, into the transform of all.
inline fn join_halves(edit real: [F64], edit imaginary: [F64], cosines: [F64], sines: [F64]) {
  require sines.size == cosines.size, real.size == 2 * cosines.size, imaginary.size == real.size

  for even in 0..cosines.size {
    odd = even + cosines.size
    turned_real = real[odd] * cosines[even] - imaginary[odd] * sines[even]
    turned_imaginary = real[odd] * sines[even] + imaginary[odd] * cosines[even]
    real[odd] = real[even] - turned_real
    imaginary[odd] = imaginary[even] - turned_imaginary
    real[even] += turned_real
    imaginary[even] += turned_imaginary
  }
}
