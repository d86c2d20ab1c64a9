part of frame

spec fn Fit.is_narrow(self) -> Bool { @width <= max_width and @low + @width <= i32.max_value() }

spec fn Fit.has(self, byte: u8) -> Bool {
  @offset_of(byte) <= @width and nearest_ticks(@value(byte), @places) == @ticks(byte)
}

spec fn Fit.gives_back(self, value: F64) -> Bool {
  @has(@byte_of(value)) and identical(@value(@byte_of(value)), value)
}

spec fn Fit.agrees_on(self, byte: u8, other: Fit) -> Bool {
  @has(byte) and @places == other.places and @ticks(byte) == other.ticks(byte)
}

// Whether a run of a decoder's table has the values that its name says.
spec fn is_run(by_byte: [F64; 256], index: Int, name: Int) -> Bool {
  places = name.floor_mod(run)
  places <= 9 and name.abs() < 1 << 32 and every at, value in by_byte {
    if at / run == index {
      identical(value, value_of(name - places + at % run, Places(places)))
    }
  }
}

proof fn is_in_range(fit: Fit, byte: u8) {
  require fit.is_narrow(), fit.has(byte)
  claim fit.range().has(fit.value(byte))

  decimals.values_ascend(i32(fit.ticks(byte)), i32(fit.low + fit.width), fit.places)
}

proof fn exact_is_given_back(fit: Fit, value: F64) {
  require fit.is_narrow(), is_exact(value, fit.places), fit.range().has(value)
  claim fit.gives_back(value)

  ticks = nearest_ticks(value, fit.places)
  decimals.values_ascend(fit.low, ticks, fit.places)
  decimals.values_ascend(ticks, i32(fit.low + fit.width), fit.places)
}

proof fn byte_is_value(fit: Fit, byte: u8, value: F64) {
  require fit.is_narrow(), fit.has(byte)
  claim (fit.value(byte) == value) == (fit.holds(value) and fit.byte_of(value) == byte)
  claim if fit.value(byte) == value { identical(fit.value(byte), value + 0.0) }

  decimals.no_minus_zero(i32(fit.ticks(byte)), fit.places)
  if fit.value(byte) == value { decimals.equal_values(fit.value(byte), value, fit.places) }
}

// A value on one side of a tick is never rounded to the other side.
proof fn rounding_keeps_order(fit: Fit, value: F64, steps: u8) {
  require fit.is_narrow(), not value.is_nan(), steps <= fit.width

  spec tick = value_of(fit.low + steps, fit.places)
  spec rounded = fit.steps_to(value).to_int_clamped(0, fit.width)

  claim if value <= tick { rounded <= steps }
  claim if value >= tick { rounded >= steps }

  steps_ascend(fit, value, tick)
  steps_ascend(fit, tick, value)
  tick_rounds_to_itself(fit, steps)
}

proof fn steps_ascend(fit: Fit, a: F64, b: F64) {
  claim if a <= b {
    fit.steps_to(a).to_int_clamped(0, fit.width) <= fit.steps_to(b).to_int_clamped(0, fit.width)
  }

  scale = ticks_per_unit[fit.places]
  prove 1.0 <= scale <= 1e9
  prove if a <= b { a * scale <= b * scale }
  prove if a <= b { fit.steps_to(a) <= fit.steps_to(b) }
}

proof fn tick_rounds_to_itself(fit: Fit, steps: u8) {
  require fit.is_narrow(), steps <= fit.width
  claim fit.steps_to(value_of(fit.low + steps, fit.places)).to_int_clamped(0, fit.width) == steps

  scale = ticks_per_unit[fit.places]
  tick = value_of(fit.low + steps, fit.places)
  prove 1.0 <= scale <= 1e9
  prove (tick * scale - F64(fit.low + steps)).abs() <= 0.1
  prove F64(steps) + 0.25 <= fit.steps_to(tick) <= F64(steps) + 0.75
}
