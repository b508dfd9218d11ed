// The stretch of values that an axis shows, and where they fall on the screen.

// A scale of zero asks for everything, and this is small enough to give it.
const least_scale = 0.000_000_1

pub data Span { from: F64, to: F64 }

pub fn Span.size(self) -> F64 { @to - @from }
pub fn Span.has(self, value: F64) -> Bool { @from <= value <= @to }

// The span that holds some values with room on each side, and is at least `least` long.
pub fn Span.around(low: F64, high: F64, margin: F64, least: F64) -> Span {
  half = max((high - low) * (1.0 + 2.0 * margin), least) / 2.0
  Span { from: (low + high) / 2.0 - half, to: (low + high) / 2.0 + half }
}

pub fn Span.middle(self) -> F64 { (@from + @to) / 2.0 }

pub fn Span.centred_on(self, value: F64) -> Span {
  Span { from: value - @size() / 2.0, to: value + @size() / 2.0 }
}

// Slides the span until it's within the limits, and shrinks it if it's too long for them.
pub fn Span.inside(self, limits: Span) -> Span {
  if @size() >= limits.size() { return limits }
  from = max(min(@from, limits.to - @size()), limits.from)
  Span { from, to: min(from + @size(), limits.to) }
}

// A span laid along `length` pixels, which begin at `start`. A negative length runs backward.
pub data Axis { span: Span, start: F64, length: F64 }

pub fn Axis.end(self) -> F64 { @start + @length }

pub fn Axis.pixel(self, value: F64) -> F64 {
  @start + (value - @span.from) / @span.size() * @length
}

// Like `pixel`, but a value that's out of view is put at the edge.
pub fn Axis.edge(self, value: F64) -> F64 { @pixel(value.clamp(@span.from, @span.to)) }

pub fn Axis.value(self, pixel: F64) -> F64 {
  @span.from + (pixel - @start) / @length * @span.size()
}

// The span after a gesture that slid by `shift` pixels to `pixel`, and magnified by `scale` there.
// It stops magnifying when it's `shortest`.
pub fn Axis.following(self, pixel: F64, shift: F64, scale: F64, shortest: F64) -> Span {
  size = max(@span.size() / max(scale, least_scale), shortest)
  from = @value(pixel - shift) - (pixel - @start) / @length * size
  Span { from, to: from + size }
}

// In pixels. No character of a tick's label is wider than a digit.
const digit_width = 6.2
const easy_gap = 10.0
const least_gap = 2.0

pub data Tick { key label: Text, pixel: F64 }

fn Tick.half_width(self) -> F64 { F64(@label.size) * digit_width / 2.0 }

fn Tick.gap_to(self, other: Tick) -> F64 {
  (other.pixel - @pixel).abs() - @half_width() - other.half_width()
}

// Ticks at round numbers, which are at least `spacing` pixels apart unless that gives under two.
// One is left out if its label would reach past an end of the axis by more than `overhang`.
pub fn Axis.ticks(self, spacing: F64, overhang: F64? = none) -> List<Tick> {
  least = @span.size() * spacing / @length.abs()
  power = 10.0.pow(least.log10().floor())
  usual = [1.0, 2.0, 5.0].first_where(digit => digit * power >= least) else 10.0
  digits = [10.0, 5.0, 2.0, 1.0, 0.5, 0.2, 0.1].filter(digit => digit <= usual)
  at_least_two(digits.map(digit => digit * power), step => {
    places = (-step.log10() - 0.01).ceil().to_int_clamped(0, 6)
    ticks = @ticks_every(step, value => {
      if places > 0 { value.to_fixed(places) } else { value.round().to_int_clamped().with_commas() }
    })

    room = overhang else return ticks
    ticks.filter(tick => min(tick.pixel - @start, @end() - tick.pixel) + room >= tick.half_width())
  })
}

const round_seconds = [
  1, 2, 5, 10, 15, 30, 60, 120, 300, 600, 900, 1800, 3600, 7200, 10_800, 21_600,
]

// The same for an axis of milliseconds.
pub fn Axis.clock_ticks(self, spacing: F64) -> List<Tick> {
  least = (@span.size() * spacing / @length / 1000.0).ceil().to_int_clamped(1)
  usual =
    round_seconds.first_where(seconds => seconds >= least) else (least.ceil_div(43_200) * 43_200)
  steps = [usual] + round_seconds.filter(seconds => seconds < usual).reversed()
  at_least_two(steps.map(seconds => F64(seconds) * 1000.0), step => {
    @ticks_every(step, value => {
      total = (value / 1000.0).round().to_int_clamped(0)
      minute = "{(total / 3600).zero_pad(2)}:{(total / 60 % 60).zero_pad(2)}"
      if step < 60_000.0 { "{minute}:{(total % 60).zero_pad(2)}" } else { minute }
    })
  })
}

// No value can be read from a single number, so this goes on to finer steps if the first gives
// under two. Where their labels would crowd, it keeps just the outermost.
fn at_least_two(steps: [F64], ticks_at: fn(F64) -> List<Tick>) -> List<Tick> {
  usual = ticks_at(steps[0])
  if usual.size >= 2 { return usual }
  for step in steps[1..] {
    ticks = ticks_at(step)
    [first, .., last] = ticks else continue
    if min(first.gap_to(ticks[1]), last.gap_to(ticks[ticks.size - 2])) >= easy_gap { return ticks }
    if first.gap_to(last) >= least_gap { return [first, last] }
  }

  usual
}

fn Axis.ticks_every(self, step: F64, label: fn(F64) -> Text) -> List<Tick> {
  first = (@span.from / step).ceil().to_int_clamped()
  last = (@span.to / step).floor().to_int_clamped()
  List.filled_by(max(last - first + 1, 0), i => {
    value = F64(first + i) * step
    Tick { label: label(value), pixel: @pixel(value) }
  })
}
