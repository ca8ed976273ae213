// Finds the level of a premultiplied color, which is that of its exact quotient by alpha.
//
// Dividing in floats comes within one float of that quotient. So the estimate is looked up as if
// each level started one float late, which never gives too high an answer. It can only be too low
// in the two floats before such a start, and there the level's Threshold decides.
import ./alphas
import ./buckets { Buckets }
import ./curve { Curve }
import ./exact { Light, white_bits }
import ./levels { are_exact, rises_through_all }
import ./pixel { Pixel }
import ./ruler { Ruler }
import ./search { first_passing }
import ./threshold { Threshold }

pub type Quotients {
  late_buckets: Buckets,
  // Where each level ends and the next one starts.
  thresholds: List<Threshold>,
  // The first alpha whose level isn't 0.
  least_alpha: F32,
}

// Takes the bits of each level's first float.
pub fn Quotients.new(curve: Curve, starts: [u32]) -> Quotients {
  proved require every level in 1..starts.size { starts[level - 1] < starts[level] }
  proved require are_exact(starts, curve, starts.size - 1),
    rises_through_all(curve, starts.size - 1)

  max_level = starts.size - 1
  ruler = Ruler(curve, 2 * max_level)
  late_starts = List.filled_by(starts.size, level => starts[level] + u32(level > 0))
  least_alpha = first_passing(0, white_bits, 0, bits => {
    alphas.encode(F32.from_bits(u32(bits)), max_level) > 0
  })

  Quotients {
    late_buckets: Buckets(late_starts, margin: 2),
    thresholds: List.filled_by(
      max_level,
      below => Threshold(ruler, 2 * below + 1, starts[below + 1]),
    ),
    least_alpha: F32.from_bits(u32(least_alpha)),
  }
}

// Returns a color's level, which is 0 if its alpha's is.
pub fn Quotients.level(self, color: F32, alpha: F32) -> u32 {
  @late_buckets.sure_level(@estimate(color, alpha)) else @settle(color, alpha)
}

// Encodes a row's colors. `narrow` converts a level to the row's type.
pub inline fn Quotients.fill<T: Plain>(
  self,
  pixel: Pixel,
  lights: [F32],
  edit levels: [T],
  narrow: pure fn(u32) -> T,
) {
  require levels.size == lights.size, lights.size % pixel.size == 0

  @late_buckets.fill_colors(
    pixel,
    lights,
    edit levels,
    narrow,
    (color, alpha) => @estimate(color, alpha),
    (color, alpha) => @settle(color, alpha),
  )
}

inline fn Quotients.estimate(self, color: F32, alpha: F32) -> F32 {
  quotient = color / (if alpha < 1.0 { alpha } else { F32(1.0) })
  if alpha >= @least_alpha { quotient } else { 0.0 }
}

fn Quotients.settle(self, color: F32, alpha: F32) -> u32 {
  least = u32(@late_buckets.level(@estimate(color, alpha)))
  next = @thresholds.get(least) else return least
  least + u32(alpha >= @least_alpha and next.is_reached(exactly(color), exactly(alpha)))
}

// Returns the value that a color or an alpha counts as.
inline fn exactly(sample: F32) -> Light {
  Light.of_float(if sample > 0.0 { min(sample.bits(), white_bits) } else { 0 })
}
