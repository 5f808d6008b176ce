// The part of the range between an open end and the samples nearest to it.
//
// It has no samples of its own, and its value is taken to be zero. Cutting it gives a stretch
// that's sampled like any other panel, and a smaller remainder. The stretches say how much may be
// left.

import ./chebyshev { degree, middle }
import ./complex { Complex }
import ./estimate { Estimates }
import ./frequencies { Frequencies }
import ./horizon { Horizon }
import ./lanes { Row, larger }
import ./panel { Panel }
import ./trend { Trend }
import ./waving { Rounding }

// Which of a remainder's ends are open. On an infinite range with breaks, a part of a section also
// waits as a remainder while it's too wide to sample, and then this holds where to cut it.
pub type Side = low | high | both | wide(F64)

// Toward infinity, distances are from a range's finite end, or else from 0, and are counted in
// scales.
pub data Ruler { origin: F64, scale: F64 }

pub fn Ruler.new(low: F64, high: F64, scale: F64) -> Ruler {
  Ruler { origin: if low.is_finite() { low } else if high.is_finite() { high } else { 0.0 }, scale }
}

pub type Remainder {
  pub readonly low: F64,
  pub readonly high: F64,
  pub readonly side: Side,
  ruler: Ruler,
  first_width: F64,
  horizon: Horizon = Horizon.new(),
  area: Trend = Trend.new(),   // The area under the amplitude's size, which holds at any frequency.
  swing: Trend = Trend.new(),  // How far the waves can move the integral, times the frequency.
  waving_run: Int = 0,         // How many stretches in a row may have had waves of their own.
  is_judged: Bool = false,     // Its trends came from single samples, and it can't be cut.
}

pub fn Remainder.new(low: F64, high: F64, side: Side, ruler: Ruler) -> Remainder {
  Remainder { low, high, side, ruler, first_width: high - low }
}

// Returns the open end, or the lower of two. A wide part is on the way to an infinite one.
pub fn Remainder.end(self) -> F64 {
  match @side {
    :low | :both => @low
    :high => @high
    :wide(_) => if @high > @ruler.origin { F64.infinity() } else { -F64.infinity() }
  }
}

fn Remainder.distance(self, x: F64) -> F64 {
  (x - if @end().is_finite() { @end() } else { @ruler.origin }).abs()
}

// Returns where to cut it, or none if the floats have run out.
pub fn Remainder.cut(self) -> F64? {
  if @side is :wide(position) { return position }
  if @is_judged or (@horizon.is_reached and @has_gone_far_enough()) { return none }

  match (@low.is_finite(), @high.is_finite()) {
    (true, true) => if @is_at_last_floats() {
      none
    } else {
      @low + chebyshev.half_width(@low, @high)
    }
    (true, false) => @step_out(@low, @high)
    (false, true) => @step_out(@high, @low)
    (false, false) => @ruler.origin
  }
}

// The search for stationary points looks a little past a stretch, and mustn't reach infinity.
const furthest = F64.max_value() / 2.0

// The first stretch is one scale long, and each of the others doubles the distance. A panel's nodes
// are then within a fifteenth of the scale, or of their distance, of each other.
fn Remainder.step_out(self, start: F64, infinity: F64) -> F64? {
  step = larger(@ruler.scale, (start - @ruler.origin).abs())
  next = start + step.copysign(infinity)
  if next.abs() > furthest { return none }

  if next == start { start.nextafter(infinity) } else { next }
}

// Any nearer to the end than this many floats, the rounding of positions would hide the trend.
const least_floats = 64.0

fn spacing_at(x: F64) -> F64 { larger(F64.epsilon() * x.abs(), F64.smallest_normal()) }

fn Remainder.is_at_last_floats(self) -> Bool {
  (@high - @low) / 2.0 < least_floats * spacing_at(@end())
}

// Returns the width that an open end needs for the four stretches that a trend takes. There's a
// little to spare, for the rounding of the cuts.
pub fn room_for_trend(end: F64) -> F64 { 17.0 * least_floats * spacing_at(end) }

pub fn Remainder.is_cramped(self) -> Bool {
  match @side {
    :low | :high => @high - @low < room_for_trend(@end())
    :both => @high - @low < 2.0 * room_for_trend(@end())
    :wide(_) => false
  }
}

pub fn Remainder.judged(self, area: Trend, swing: Trend) -> Remainder {
  Remainder { ..self, area, swing, is_judged: true }
}

// Returns the two remainders that cutting one with two open ends leaves.
pub fn Remainder.parted(self, cut: F64) -> (Remainder, Remainder) {
  (Remainder.new(@low, cut, :low, @ruler), Remainder.new(cut, @high, :high, @ruler))
}

// Waves that last for this many stretches are taken to go on, even once rounding hides them.
const lasting_run = 16

// Returns what's left once a stretch has been cut off.
pub fn Remainder.past(self, stretch: Panel, rounding: Rounding) -> Remainder {
  var rest = self
  if @side == :low { rest.high = stretch.low } else { rest.low = stretch.high }

  rest.horizon = @horizon.past(stretch, if @side == :low { 0 } else { degree }, rounding)
  if rest.horizon.is_passed { return rest }

  // Only the far half of the stretch is measured, so that a fast fall is seen a stretch sooner.
  far_half = List.filled_by(middle + 1, j => if @side == :low { middle - j } else { middle + j })
  areas = far_half.map(j => stretch.amplitude(j).abs() * @distance(stretch.positions[j]))
  rest.area = @area.after(greatest(areas), areas[middle], roughness(stretch))

  is_steady = @waving_run < lasting_run and waving.is_steady(stretch, rounding)
  rest.waving_run = if is_steady { 0 } else { @waving_run + 1 }

  // If the waves are coming to an end, the area fades sooner than the swing, and more surely.
  rates = far_half.map(j => stretch.slope.values[j].abs() * @distance(stretch.positions[j]))
  has_waves = is_steady and rates[middle] >= 0.9 * rates[0]
  swings = far_half.map(j => stretch.amplitude(j) / stretch.slope.values[j])
  swing = if has_waves { swing_of(swings) } else { F64.infinity() }
  rest.swing = @swing.after(swing, swings[middle].abs(), roughness(stretch))
  rest
}

// Integrating by parts leaves the amplitude over the slope, and the integral of how fast that
// changes. The far half of a stretch spans at least this logarithm of the distance.
const far_half_span = (4.0 / 3.0).ln()

fn swing_of(swings: [Complex]) -> F64 {
  if not swings.all(swing => swing.is_finite()) { return F64.infinity() }

  var change = 0.0
  for j in 1..swings.size { change += (swings[j] - swings[j - 1]).abs() }
  larger(greatest(swings.map(swing => swing.abs())), change / far_half_span)
}

fn greatest(sizes: [F64]) -> F64 { sizes.max() else panic("a stretch has samples") }

// Returns the part of the amplitude that the samples can't follow, or that's rounding.
fn roughness(stretch: Panel) -> F64 {
  doubt = larger(stretch.real.tail + stretch.imaginary.tail, stretch.amplitude_noise())
  doubt / larger(stretch.largest_amplitude(), doubt)
}

// Returns how many scales out the samples have gone, or how many times narrower it has become.
fn Remainder.progress(self) -> F64 {
  if @end().is_finite() { return @first_width / (@high - @low) }

  @distance(if @side == :low { @high } else { @low }) / @ruler.scale
}

// The trend isn't believed any sooner. A large smooth part can hide a pole for a while.
const least_scales = 100.0
const least_narrowing = 500.0

fn Remainder.has_gone_far_enough(self) -> Bool {
  if not @end().is_finite() { return @progress() >= least_scales }

  @progress() >= least_narrowing or @is_at_last_floats() or @is_judged
}

// Returns how large its integral may be at each frequency, which is infinite if it isn't fading.
pub fn Remainder.left(self, frequencies: Frequencies) -> Row {
  if not @has_gone_far_enough() { return Row.all(F64.infinity()) }

  frequencies.radians.map(frequency => {
    if frequency == 0.0 { @area.left } else { min(@area.left, @swing.left / frequency.abs()) }
  })
}

pub fn Remainder.has_finite_area(self) -> Bool { @area.left.is_finite() }

// A lane that isn't fading has no error to give. It's never returned, and mustn't pass for an
// overflow.
pub fn Remainder.estimate(self, frequencies: Frequencies) -> Estimates {
  error = @left(frequencies).map(left => if left.is_finite() { left } else { 0.0 })
  Estimates { ..Estimates.zero(), error }
}
