// Cuts the floats from black to white into buckets, by their leading bits.
//
// A bucket has 2^shift floats, and should be small enough that at most one level starts inside it.
// Boundaries are usually much closer in bright light than in dark. So the floats are first divided
// into zones by their top byte, which stands for two octaves, and each zone has its own shift. The
// darkest zone goes all the way down to 0.
import ./float_bits { Bits, white_bits }

// The floats of a bucket differ only in this many bits, or fewer.
pub const max_shift = 16
const min_shift = 2

// Eight numbers fit in a vector, where looking one up takes a single instruction.
const zone_count = 8
const zone_shift = 24
const white_top_byte = white_bits >> zone_shift
const darkest_top_byte = white_top_byte - (zone_count - 1)

// One shift for all zones is faster, as long as the buckets fit in the processor's first cache.
const max_uniform_buckets = 8192

// Two boundaries can be as close as neighboring floats, and parting those could take gigabytes. At
// the usual bit depths, this is enough for a smooth curve with a gamma of 1 to 3.
const max_buckets_per_level = 32

// How many of the floats after a bucket count as its own, when its boundaries are counted.
pub type Margin = u32 where it <= 2

type Shift = u32 where min_shift <= it <= max_shift
type Shifts = [Shift; zone_count]

// What to subtract from a float's leading bits to get its bucket.
type Base = i32 where -white_bits <= it <= white_bits

data Zone { shift: Shift, base: Base }

pub type Layout {
  // The bits of the first bucket's first float.
  pub readonly origin: u32,
  shifts: Shifts,
  bases: [Base; zone_count],
  // The same again for each top byte, which saves a single light from working out its zone.
  zones: [Zone; white_top_byte + 1],
  pub readonly is_uniform: Bool,
  pub readonly bucket_count: Size,
}
  claim @origin < white_bits and @origin % (1 << max_shift) == 0
  claim every zone in 0..zone_count { is_numbered_on(zone, @shifts, @bases, @origin) }
  claim every top_byte, same in @zones {
    zone = max(top_byte - darkest_top_byte, 0)
    same.shift == @shifts[zone] and same.base == @bases[zone]
  }
  claim if @is_uniform {
    every zone in 0..zone_count { @shifts[zone] == @shifts[0] and @bases[zone] == @bases[0] }
  }

// Whether a zone's buckets are numbered from 0 at the origin, or else on from the zone before.
spec fn is_numbered_on(zone: Size, shifts: Shifts, bases: [Base; zone_count], origin: Int) -> Bool {
  require zone < zone_count

  start = (darkest_top_byte + zone) << zone_shift
  if zone == 0 or start <= origin { return bases[zone] == origin >> shifts[zone] }
  (start >> shifts[zone]) - bases[zone] == (start >> shifts[zone - 1]) - bases[zone - 1]
}

// The number of a float's bucket, which each of the three lookups below has to give.
pub spec fn Layout.number(self, bits: Int) -> Int {
  zone = ((bits >> zone_shift) - darkest_top_byte).clamp(0, zone_count - 1)
  (bits >> @shifts[zone]) - @bases[zone]
}

// Light that's out of range falls in the bucket at that end, or beyond it.
pub proof fn Layout.ends_are_in_order(self, bits: u32) {
  claim @number(@origin) == 0 and @number(white_bits) < white_bits
  claim if bits <= @origin { @number(bits) <= 0 }
  claim if bits >= white_bits { @number(bits) >= @number(white_bits) }
}

// Takes the bits of each level's first float.
pub fn Layout.new(starts: [u32], margin: Margin) -> Layout {
  proved require starts.size >= 2, starts[1] <= white_bits
  proved require every level in 1..starts.size { starts[level] >= level }

  // Darker light is looked up in the first bucket, so that one has to be all black, or start at 0.
  claim result.origin == 0 or result.origin + (1 << max_shift) <= starts[1]

  origin = max(Int(starts[1] >> max_shift) - 1, 0) << max_shift
  shifts = choose_shifts(starts, origin, margin)
  var bases: [Base; zone_count] = [0; zone_count], bucket_count = 0
  for zone, shift in shifts {
    invariant every done in 0..zone { is_numbered_on(done, shifts, bases, origin) }

    // Only the darkest zone can be wide, so the count stays small enough for a Base.
    invariant 0
      <= bucket_count
      <= if zone == 0 { 0 } else { white_bits / 2 + zone * (1 << zone_shift) }

    (from, to) = leading_bits(zone, shift, origin)
    bases[zone] = i32(from - bucket_count)
    bucket_count += to - from
  }

  var zones = [Zone { shift: shifts[0], base: bases[0] }; white_top_byte + 1]
  for zone, shift in shifts {
    zones[darkest_top_byte + zone] = Zone { shift, base: bases[zone] }
  }

  is_uniform = shifts.all(shift => shift == shifts[0])
  Layout { origin: u32(origin), shifts, bases, zones, is_uniform, bucket_count }
}

// Returns the shifts of the largest buckets that part all the boundaries, or else of the smallest
// that are allowed.
fn choose_shifts(starts: [u32], origin: Size, margin: Margin) -> Shifts {
  proved require origin < white_bits, every level in 1..starts.size { starts[level] >= level }

  var shifts: Shifts = [max_shift; zone_count]
  for level in 1..starts.size - 1 {
    // The floats on either side of a level need different leading bits.
    (below, above) = (starts[level] - 1, starts[level + 1] - margin)
    edit shift = shifts[zone_of(above)]
    shift = u32(((below ^ above).bit_width() - 1).clamp(min_shift, shift))
  }

  finest = shifts.min() else never
  if (white_bits - origin) >> finest < max_uniform_buckets { return [finest; zone_count] }

  for least in finest + 1..=max_shift {
    if count_buckets(shifts, origin) <= max_buckets_per_level * starts.size { break }
    for edit shift in shifts { shift = max(shift, least) }
  }

  shifts
}

fn count_buckets(shifts: Shifts, origin: Size) -> Int {
  proved require origin < white_bits

  var count = 0
  for zone, shift in shifts {
    (from, to) = leading_bits(zone, shift, origin)
    count += to - from
  }

  count
}

// Returns the range of leading bits that a zone has buckets for. White starts the last bucket of
// all.
fn leading_bits(zone: Size, shift: Shift, origin: Size) -> (Int, Int) {
  proved require zone < zone_count, origin < white_bits

  claim 0 <= result.0 <= result.1 <= (white_bits >> min_shift) + 1
  claim zone == 0 or result.1 - result.0 <= 1 << zone_shift

  start = if zone == 0 { 0 } else { (darkest_top_byte + zone) << zone_shift }
  end = min((darkest_top_byte + zone + 1) << zone_shift, white_bits + (1 << shift))
  (max(start, origin) >> shift, max(end, origin) >> shift)
}

// Returns the bits of the next bucket's first float.
pub inline fn Layout.next_bucket(self, bits: Bits) -> Size {
  proved require bits >= @origin

  claim bits < result and @number(result) == @number(bits) + 1
  claim (result - 1) >> max_shift == bits >> max_shift
  claim every other in bits..result { @number(other) == @number(bits) }

  shift = @zones[bits >> zone_shift].shift
  ((bits >> shift) + 1) << shift
}

// Returns the bucket of a float from the origin to white.
pub inline fn Layout.bucket(self, bits: u32) -> Int {
  // Release workaround 4 (RELEASES.md): this keeps the index below in range.
  proved require bits <= white_bits

  claim result == @number(bits)

  zone = @zones[bits >> zone_shift]
  Int(bits >> zone.shift) - zone.base
}

// The same as `bucket`, for vector code. It takes any float that isn't negative, and its result is
// out of range if the float is.
pub inline fn Layout.zoned_bucket(self, bits: u32) -> i32 {
  claim result == @number(bits)

  zone = zone_of(bits)
  i32(bits >> @shifts[zone]) - @bases[zone]
}

// The same as `zoned_bucket`, for a layout that's uniform.
pub inline fn Layout.uniform_bucket(self, bits: u32) -> i32 {
  claim if @is_uniform { result == @number(bits) }

  i32(bits >> @shifts[0]) - @bases[0]
}

inline fn zone_of(bits: u32) -> u32 {
  min((bits >> zone_shift).saturating_sub(darkest_top_byte), zone_count - 1)
}
