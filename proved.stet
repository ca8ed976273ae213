// The rules that take more than one call to state. They're proved for every Table, and use only
// what a caller can see, so they don't depend on how meaning.stet describes a curve.
import ./brightness { Table }

pub proof fn levels_survive_a_round_trip(table: Table, level: u16) {
  require level <= table.max_level

  claim table.encode(table.decode(level)) == level
}

pub proof fn brighter_is_never_lower(table: Table, dark: F32, bright: F32) {
  require dark <= bright

  claim table.encode(dark) <= table.encode(bright)
}

pub proof fn higher_levels_decode_brighter(table: Table, low: u16, high: u16) {
  require low < high <= table.max_level

  claim 0.0 <= table.decode(low) < table.decode(high) <= 1.0
}

pub proof fn any_light_gets_a_level(table: Table, light: F32) {
  claim table.encode(light) <= table.max_level
  claim if light.is_nan() or light <= 0.0 { table.encode(light) == 0 }
  claim if light >= 1.0 { table.encode(light) == table.max_level }
}

pub proof fn levels_start_at_darkest(table: Table, level: u16, light: F32) {
  require level <= table.max_level, light >= 0.0

  claim table.darkest(level) >= 0.0 and table.encode(table.darkest(level)) == level
  claim (table.encode(light) >= level) == (light >= table.darkest(level))
}
