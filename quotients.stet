// Finds the level of a premultiplied color, which is that of its exact quotient by alpha.
//
// Dividing in floats comes within one float of that quotient. So the estimate is looked up as if
// each level started one float late, which never gives too high an answer. It can only be too low
// in the two floats before such a start, and there the level's Threshold decides.
import ./alphas
import ./buckets { Buckets, estimate }
import ./curve { Curve }
import ./float_bits { Bits, Light, bits_or_zero, least_normal_bits, white_bits }
import ./floats { counted, floats_round_closely }
import ./levels { MaxLevel, are_exact, rises_through_all }
import ./meaning { clamped, is_boundary, quotient_rounds_to }
import ./pixel { Pixel }
import ./rising { float_decides }
import ./ruler { Ruler }
import ./threshold { Threshold }

pub type Quotients {
  // Release workaround 1 (RELEASES.md): only claims read this, but it can't be ProofOnly.
  pub readonly curve: Curve,
  pub readonly max_level: MaxLevel,
  late_buckets: Buckets,
  // Where each level ends and the next one starts.
  thresholds: List<Threshold>,
  // The first alpha whose level isn't 0.
  least_alpha: F32,
} where late_buckets.max_level == max_level and thresholds.size == max_level
  claim @late_buckets.margin == 2

  // Release workaround 3 (RELEASES.md): see `rises_through_all`.
  claim @curve.has_usable_exponent() and rises_through_all(@curve, @max_level)
  claim every level in 1..=@max_level {
    is_boundary(@late_buckets.starts()[level] - 1, @curve, 2 * level - 1, 2 * @max_level)
  }
  claim every level in 1..@max_level {
    @late_buckets.starts()[level] + 2 <= @late_buckets.starts()[level + 1]
  }
  claim every below, threshold in @thresholds {
    threshold.is_exact(@curve, 2 * below + 1, 2 * @max_level)
  }
  claim every alpha: F32 {
    (alpha >= @least_alpha) == (alphas.encode(alpha, @max_level) > 0)
  }

// Takes the bits of each level's first float. Each level above 0 needs two or more normal floats.
pub fn Quotients.new(curve: Curve, starts: [u32]) -> Quotients {
  // Release workaround 3 (RELEASES.md): the exponent is tested here, and not by `proved require`.
  require 2 <= starts.size <= 0x1_0000, starts[0] == 0, curve.has_usable_exponent()
  proved require every level in 1..starts.size {
    least_normal_bits < starts[level] < white_bits and starts[level - 1] + 2 <= starts[level]
  }

  proved require are_exact(starts, curve, starts.size - 1),
    rises_through_all(curve, starts.size - 1)

  claim result.curve == curve and result.max_level == starts.size - 1

  max_level = starts.size - 1
  ruler = Ruler(curve, 2 * max_level)
  late_starts = List.filled_by(starts.size, level => starts[level] + u32(level > 0))

  // Release workaround 2 (RELEASES.md): this loop stands in for `List.filled_by`.
  var thresholds = List<Threshold>()
  thresholds.reserve_exact(max_level)
  for below in 0..max_level {
    // Each level below this one has its threshold.
    invariant thresholds.size == below

    // Level k ends at mark 2k + 1.
    invariant every done, threshold in thresholds {
      threshold.is_exact(curve, 2 * done + 1, 2 * max_level)
    }

    thresholds.push(Threshold(ruler, 2 * below + 1, starts[below + 1]))
  }

  Quotients {
    curve,
    max_level,
    late_buckets: Buckets(late_starts, margin: 2),
    thresholds,
    least_alpha: alphas.least_visible(max_level),
  }
}

// Returns a color's level, which is 0 if its alpha's is.
pub fn Quotients.level(self, color: F32, alpha: F32) -> u32 {
  claim result <= @max_level
  claim if alphas.encode(alpha, @max_level) == 0 { result == 0 }

  @late_buckets.sure_level(estimate(color, alpha, @least_alpha)) else @settle(color, alpha)
}

// Encodes a row's colors. `narrow` converts a level to the row's type.
pub inline fn Quotients.fill<T: Plain>(
  self,
  pixel: Pixel,
  lights: [F32],
  edit levels: [T],
  narrow: pure fn(u32) -> T,
) {
  require levels.size == lights.size, lights.size % pixel.size == 0

  claim every i, color in lights {
    pixel.is_alpha(i) or identical(levels[i], narrow(@level(color, lights[pixel.alpha_of(i)])))
  }

  pixel.specialize(fixed => {
    @late_buckets.fill_colors(
      fixed,
      lights,
      edit levels,
      narrow,
      @least_alpha,
      (color, alpha) => @settle(color, alpha),
    )
  })
}

fn Quotients.settle(self, color: F32, alpha: F32) -> u32 {
  claim result <= @max_level
  claim never panics

  least = u32(@late_buckets.level(estimate(color, alpha, @least_alpha)))
  next = @thresholds.get(least) else return least
  least + u32(alpha >= @least_alpha and next.is_reached(exactly(color), exactly(alpha)))
}

// Returns the value that a color or an alpha counts as.
inline fn exactly(sample: F32) -> Light { Light.of_float(min(bits_or_zero(sample), white_bits)) }

pub proof fn Quotients.level_is_exact(self, color: F32, alpha: F32) {
  require floats_round_closely(), alphas.encode(alpha, @max_level) > 0

  claim quotient_rounds_to(@curve, @max_level, counted(color), counted(alpha), @level(color, alpha))

  prove clamped(alpha) >= least_normal_bits
  prove floats.divides_closely(color, if alpha < 1.0 { alpha } else { F32(1.0) })

  light = estimate(color, alpha, @least_alpha)
  (bits, least) = (clamped(light), @late_buckets.level(light))
  prove floats.is_close(bits, counted(color), counted(alpha))
  @estimate_decides(bits, counted(color), counted(alpha), least)
  @estimate_decides(bits, counted(color), counted(alpha), least + 1)
  @estimate_decides(bits, counted(color), counted(alpha), least + 2)
  prove exactly(color) == Light.of_float(clamped(color))
    and exactly(alpha) == Light.of_float(clamped(alpha))
  if least < @max_level {
    @thresholds[least].divides_quotients(
      @curve,
      clamped(color),
      clamped(alpha),
      2 * least + 1,
      2 * @max_level,
    )
  }
}

// An estimate says whether its quotient has reached a level, except in the two floats before the
// level's late start.
proof fn Quotients.estimate_decides(self, bits: Bits, top: Int, bottom: Int, level: Int) {
  require top >= 0, bottom > 0, floats.is_close(bits, top, bottom)

  (n, d) = (2 * level - 1, 2 * @max_level)

  claim if 1 <= level <= @max_level {
    late = @late_buckets.starts()[level]
    late - 2 <= bits < late
      or meaning.quotient_is_at_least(@curve, top, bottom, n, d) == (bits >= late)
  }

  if 1 <= level <= @max_level {
    first = @late_buckets.starts()[level] - 1
    float_decides(@curve, first, if bits > first { bits - 1 } else { bits + 1 }, top, bottom, n, d)
  }
}
