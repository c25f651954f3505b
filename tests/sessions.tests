// Runs generated sessions, and checks the rules in NOTES.md at every frame against a plain list of
// what was added.

import random
import viewport { Axis, Frame, Options, Overflow, Sample, Side, Stale, TimeRange, Viewport }
import ./helpers { edges, second, stored }

type Name = a | b | c

type Step =
  | add(Name, i8, F64)
  | add_all(Name, List<i8>)
  | forget_before(i8)
  | forget_after(i8)
  | remove(Name)
  | toggle(Name)
  | hide(Name)
  | show(Name)
  | pan(Axis, F64)
  | zoom(Axis, F64, F64)
  | set_time_range(i8, i8)
  | set_value_range(i8, i8)
  | set_window(u8)
  | hold(Axis)
  | follow(Axis)
  | set_clock(i8)
  | clear_clock
  | draw(u16)

data Point { name: Name, time: Moment, value: F64, is_seen: Bool = false }

type Session {
  options: Options,
  chart: Viewport,
  // This gets the same steps, and extra samples for a series that's always hidden.
  twin: Viewport,
  last: Frame,
  // The times that the view is on its way to.
  heading: TimeRange,
  points: List<Point> = [],
  hidden: Set<Name> = Set(),
  held: Set<Axis> = Set(),
  // The axes that have followed some data or been given a range, so that they're off the
  // placeholder.
  placed: Set<Axis> = Set(),
  // The times in steps are offsets from this, which moves on a second with each sample.
  base_second: Int = 0,
  // The time on the chart's clock.
  reading: Moment? = none,
  // The reading at the last frame, if time has been following on the clock ever since.
  carried_from: Moment? = none,
  // How long the time axis's move still has to run.
  move_left: Duration = 0s,
  // Whether the view has reached the live edge, and hasn't been held or taken off the clock since.
  is_live: Bool = false,
  // Whether a gesture has moved the vertical axis since it last arrived at some data.
  is_steered: Bool = false,
}

fn Session.new(options: Options) -> Session {
  var chart = Viewport(options), twin = Viewport(options)
  twin.hide("ghost")
  last = chart.frame(0s)
  Session { options, chart, twin, last, heading: last.time }
}

fn apply(edit chart: Viewport, step: Step, base_second: Int) {
  match step {
    :add(name, offset, value) => chart.add(name.name, second(base_second + offset), value)
    :add_all(name, offsets) => chart.add_all(name.name, batch_of(offsets, base_second))
    :forget_before(offset) => chart.forget_before(second(base_second + offset))
    :forget_after(offset) => chart.forget_after(second(base_second + offset))
    :remove(name) => chart.remove(name.name)
    :toggle(name) => chart.toggle(name.name)
    :hide(name) => chart.hide(name.name)
    :show(name) => chart.show(name.name)
    :pan(axis, fraction) => chart.pan(axis, fraction)
    :zoom(axis, factor, anchor) => chart.zoom(axis, factor, anchor)
    :set_time_range(from, to) =>
      chart.set_time_range(second(base_second + from), second(base_second + to))
    :set_value_range(low, high) => chart.set_value_range(F64(low), F64(high))
    :set_window(size) => chart.set_window(window_of(size))
    :hold(axis) => chart.hold(axis)
    :follow(axis) => chart.follow(axis)
    :set_clock(offset) => chart.set_clock(second(base_second + offset))
    :clear_clock => chart.clear_clock()
    :draw(_) => {}
  }
}

// The values differ, so that the order of samples with the same time shows.
fn batch_of(offsets: [i8], base_second: Int) -> List<(Moment, F64)> {
  List.filled_by(offsets.size, i => (second(base_second + offsets[i]), F64(i)))
}

fn window_of(size: u8) -> Duration { (Int(size) + 1) * 1s }

fn is_valid(step: Step) -> Bool {
  match step {
    :add(_, _, number) | :pan(_, number) => number.is_finite()
    :zoom(_, factor, anchor) => factor.is_finite() and factor > 0.0 and anchor.is_finite()
    :set_time_range(start, end) | :set_value_range(start, end) => start < end
    else => true
  }
}

fn Session.run(edit self, step: Step) {
  if not is_valid(step) {
    expect apply(edit @chart, step, @base_second) fails _
    return
  }

  apply(edit @chart, step, @base_second)
  apply(edit @twin, step, @base_second)
  @twin.add("ghost", second(@base_second + 500), F64(@base_second) * 1e6)
  match step {
    :add(name, offset, value) => {
      @points.push(Point { name, time: second(@base_second + offset), value })
      @base_second += 1
    }
    :add_all(name, offsets) => {
      for (time, value) in batch_of(offsets, @base_second) {
        @points.push(Point { name, time, value })
      }
    }
    :forget_before(offset) => {
      stale = @stale()
      @points = Name.all.flat_map(name => @kept_from(name, second(@base_second + offset)))
      expect @stale() == stale
    }
    :forget_after(offset) => @points.retain(it => it.time <= second(@base_second + offset))
    :remove(name) => {
      @points.retain(it => it.name != name)
      @hidden.swap_remove(name)
    }
    :hide(name) => @hidden.add(name)
    :show(name) => _ = @hidden.swap_remove(name)
    :toggle(name) => if not @hidden.swap_remove(name) { @hidden.add(name) }
    :pan(axis, fraction) => if fraction != 0.0 and not @is_loading(axis) { @moved_by_hand(axis) }
    :zoom(axis, factor, _) => if factor != 1.0 and not @is_loading(axis) { @moved_by_hand(axis) }
    :set_time_range(from, to) => {
      @moved_by_hand(:time)
      @placed.add(:time)
      expect @last.time.from == second(@base_second + from)
        and @last.time.to == second(@base_second + to)
    }
    :set_value_range(low, high) => {
      @moved_by_hand(:value)
      @placed.add(:value)
      expect edges(@last) == (F64(low), F64(high))
    }
    :set_window(size) => @options.window = window_of(size)
    :hold(axis) => @held.add(axis)
    :follow(axis) => _ = @held.swap_remove(axis)
    :set_clock(offset) => {
      now = second(@base_second + offset)
      if not (@reading is some(latest) and now < latest) { @reading = now }
    }
    :clear_clock => @reading = none
    :draw(ms) => @draw(Int(ms) * 1ms)
  }

  if @held.has(:time) {
    @heading = @last.time
    @move_left = 0s
  }

  if @held.has(:time) or @reading is none {
    @carried_from = none
    @is_live = false
  }

  for name in Name.all { @check_stored(name) }

  // A view that's before every sample reaches none, so it shows whether a step has lost any.
  var rewound = copy @chart
  rewound.set_time_range(second(-1000), second(-999))
  expect rewound.frame(0s).unseen == @waiting()
}

// The sort is stable, so points with the same time stay in the order that they came.
fn Session.points_of(self, name: Name) -> List<Point> {
  @points.filter(it => it.name == name).sorted_by(it => it.time)
}

// Returns the points that outlast `forget_before`. One is only dropped if it's before the live
// window, and the next is also to the left of each span that a line has to cross.
fn Session.kept_from(self, name: Name, cutoff: Moment) -> List<Point> {
  var kept = @points_of(name)
  if_shown = @points.filter(it => it.name == name or not @hidden.has(it.name))
  newest = if_shown.map(it => it.time).max() else return []
  live_start = (@live_edge() else newest) - @options.window

  var starts = List<Moment>()
  if not @held.has(:time) or @reading is not none { starts.push(live_start) }
  if @held.has(:time) or @last.time.to >= live_start { starts.push(@last.time.from) }
  while kept.size > 1
      and kept[0].time < cutoff
      and kept[0].time < live_start
      and starts.all(start => kept[1].time < start) {
    kept.remove(0)
  }

  kept
}

// The chart holds just the model's points, and draws those in view and one more on each side.
fn Session.check_stored(self, name: Name) {
  all = @points_of(name).map(it => Sample { time: it.time, value: it.value })
  left = all.filter(it => it.time < @last.time.from)
  right = all.filter(it => it.time > @last.time.to)
  var line = copy left.last_items(1)
  line.extend(all.filter(it => @last.time.from <= it.time <= @last.time.to))
  line.extend(right.first_items(1))
  if @hidden.has(name) { line.clear() }
  expect @chart.is_shown(name.name) != @hidden.has(name) and @chart.line(name.name) == line
  expect stored(@chart, name.name) == all
}

fn Session.live_edge(self) -> Moment? { @reading.map(now => now - @options.delay) }

// The cases of Name are in alphabetical order.
fn Session.stale(self) -> List<Stale> {
  now = @reading else return []
  Name.all.filter_map(name => {
    since =
      try @shown_points().filter(it => it.name == name and it.time <= now).map(it => it.time).max()
    if since + @options.stale_limit < now { Stale { series: name.name, since } } else { none }
  })
}

fn Session.is_loading(self, axis: Axis) -> Bool { not @held.has(axis) and not @placed.has(axis) }

// Notes where a gesture left its axis, without drawing a frame.
fn Session.moved_by_hand(edit self, axis: Axis) {
  @held.add(axis)
  var scratch = copy @chart
  frame = scratch.frame(0s)
  match axis {
    :time => @last.time = frame.time
    :value => {
      @last.values = frame.values
      @is_steered = true
    }
  }
}

fn Session.draw(edit self, elapsed: Duration) {
  frame = @chart.frame(elapsed)
  expect @twin.frame(elapsed) == frame
  expect frame.time.from < frame.time.to and frame.values.low < frame.values.high

  expect (frame.time_mode == :inspecting) == @held.has(:time)
  expect (frame.value_mode == :inspecting) == @held.has(:value)
  if @held.has(:time) { expect frame.time == @last.time }
  if @held.has(:value) { expect frame.values == @last.values }

  for name in Name.all {
    expect frame.overflow.filter(it => it.series == name.name) == @overflow_of(name, frame)
  }

  expect frame.stale == @stale()
  if not @held.has(:time) { @check_following(frame, elapsed) }
  @check_unseen(frame)
  @check_easing(frame, elapsed)
  if elapsed >= @options.ease { @check_arrived(frame) }
  @check_limits(frame, elapsed)
  if frame.is_settled {
    var scratch = copy @chart
    expect scratch.frame(1h) == frame and scratch.frame(1h) == frame
  }

  @last = frame
}

// The view is carried along with the clock. Any other change to its heading starts a move, which
// is over within the easing time.
fn Session.check_following(edit self, frame: Frame, elapsed: Duration) {
  if @carried_from is some(before) and @reading is some(now) {
    @last.time = shifted(@last.time, now - before)
    @heading = shifted(@heading, now - before)
  }

  @carried_from = @reading
  newest = @shown_points().map(it => it.time).max()
  heading = TimeRange.ending_at(@live_edge() else newest else @heading.to, @options.window)
  if heading != @heading and @placed.has(:time) { @move_left = @options.ease }
  @heading = heading
  @move_left = max(@move_left - elapsed, 0s)
  if @move_left == 0s { expect frame.time == heading } else { expect not frame.is_settled }

  if @is_live { expect frame.time.to == @live_edge() }
  @is_live = frame.time.to == @live_edge()
}

fn shifted(range: TimeRange, advance: Duration) -> TimeRange {
  TimeRange.ending_at(range.to + advance, range.width())
}

fn Session.shown_points(self) -> List<Point> { @points.filter(it => not @hidden.has(it.name)) }

fn Session.waiting(self) -> Int { @shown_points().count(it => not it.is_seen) }

fn Session.in_view(self, name: Name, frame: Frame) -> List<Point> {
  @shown_points()
    .filter(it => it.name == name and frame.time.from <= it.time <= frame.time.to)
    .sorted_by(it => it.time)
}

fn side_of(point: Point, frame: Frame) -> Side? {
  if point.value < frame.values.low { return :below }
  if point.value > frame.values.high { :above } else { none }
}

fn Session.overflow_of(self, name: Name, frame: Frame) -> List<Overflow> {
  points = @in_view(name, frame)
  points.chunks_by(it => side_of(it, frame)).filter_map(run => {
    side = try side_of(run[0], frame)
    peak = run.sorted_by(it => if side == :above { -it.value } else { it.value })[0]
    Overflow {
      series: name.name,
      side,
      from: run[0].time,
      to: run[run.size - 1].time,
      count: run.size,
      peak: Sample { time: peak.time, value: peak.value },
    }
  })
}

fn Session.check_unseen(edit self, frame: Frame) {
  for edit point in @points {
    if point.time <= frame.time.to { point.is_seen = true }
  }

  expect frame.unseen == if @held.has(:time) { @waiting() } else { 0 }

  // Few steps stop time in the middle of a move, so this tries a pause after every frame.
  var paused = copy @chart
  paused.hold(:time)
  expect paused.frame(0s).unseen == @waiting()
}

// An axis goes straight from the placeholder to its first data. From anywhere else, it takes time.
fn Session.check_easing(edit self, frame: Frame, elapsed: Duration) {
  if elapsed == 0s and @options.ease > 0s {
    if @placed.has(:time) { expect frame.time == @last.time }
    if @placed.has(:value) { expect frame.values == @last.values }
  }

  points = @shown_points()
  if not @held.has(:time) and not points.is_empty() and not @placed.has(:time) {
    expect frame.time == @heading
    @placed.add(:time)
  }

  span = if @held.has(:time) { frame.time } else { @heading }
  if not @held.has(:value) and points.any(it => span.has(it.time)) and not @placed.has(:value) {
    var later = copy @chart
    expect frame.values == later.frame(1h).values
    @placed.add(:value)
  }
}

fn Session.floor(self) -> F64 { @options.floor else -F64.infinity() }

fn Session.ceiling(self) -> F64 { @options.ceiling else F64.infinity() }

// Returns the value that a point counts as for scaling.
fn Session.counted(self, point: Point) -> F64 { min(max(point.value, @floor()), @ceiling()) }

// Only a gesture takes the range beyond a limit, and it's back once it has arrived at some data.
fn Session.check_limits(edit self, frame: Frame, elapsed: Duration) {
  has_data = @shown_points().any(it => frame.time.has(it.time))
  if not @held.has(:value) and has_data and elapsed >= @options.ease { @is_steered = false }
  if not @is_steered {
    expect @floor() <= frame.values.low and frame.values.high <= @ceiling()
  }
}

// Once the easing is over, a following axis shows the live edge or the newest sample, and all but
// lone spikes and what's beyond the limits.
fn Session.check_arrived(self, frame: Frame) {
  newest = @shown_points().map(it => it.time).max()
  if not @held.has(:time) and (@live_edge() else newest) is some(end) {
    expect frame.time.to == end and frame.time.width() == @options.window
  }

  if @held.has(:value) { return }
  short_of_a_limit = frame.overflow.filter(marker => match marker.side {
    :above => frame.values.high < @ceiling()
    :below => frame.values.low > @floor()
  })

  if @options.spikes == :fit { expect short_of_a_limit.is_empty() }
  expect short_of_a_limit.all(marker => marker.count == 1)
  ordinary = @ordinary_points(frame)
  expect ordinary.all(it => frame.values.has(@counted(it)))

  // Spikes take no room, so a fresh fit is that of a chart which never had them, or any limits, but
  // cut back.
  if ordinary.is_empty() { return }
  var refitted = copy @chart, without_spikes = Viewport(Options { min_height: @options.min_height })
  refitted.hold(:value)
  refitted.follow(:value)
  without_spikes.set_time_range(frame.time.from, frame.time.to)
  for point in ordinary { without_spikes.add("all", point.time, @counted(point)) }
  expect edges(refitted.frame(1h)) == @cut(edges(without_spikes.frame(0s)))
}

// Cuts a fitted range back to the limits, and makes up the minimum height at the other edge.
fn Session.cut(self, fitted: (F64, F64)) -> (F64, F64) {
  var low = fitted.0, high = fitted.1
  if fitted.0 < @floor() { high = max(high, @floor() + @least_height(@floor())) }
  if fitted.1 > @ceiling() { low = min(low, @ceiling() - @least_height(@ceiling())) }
  (max(low, @floor()), min(high, @ceiling()))
}

// Whatever `min_height` is, a range is at least a trillionth as tall as its edges are large.
fn Session.least_height(self, edge: F64) -> F64 {
  max(@options.min_height, max(edge.abs() * 1e-12, 1e-300))
}

// Returns the points in view that aren't spikes. The rest of the data goes as high and as low as
// any two neighbors both do, and in a short series a point is its own neighbor.
fn Session.ordinary_points(self, frame: Frame) -> List<Point> {
  lines = Name.all.map(name => @in_view(name, frame))
  if @options.spikes == :fit { return lines.flat_map(line => copy line) }

  var low = F64.infinity(), high = -F64.infinity()
  for line in lines {
    for i, a in line {
      for j, b in line {
        if line.size < 5 or 1 <= j - i <= 2 {
          low = min(low, max(a.value, b.value))
          high = max(high, min(a.value, b.value))
        }
      }
    }
  }

  // The height itself may overflow.
  reach = (high / 2.0 - low / 2.0) * @options.spike_distance * 2.0
  lines.flat_map(line => leaving_out_spikes(line, low - reach, high + reach))
}

// A point beyond these limits is a spike, unless some eleven in a row have it and two more.
fn leaving_out_spikes(line: [Point], low: F64, high: F64) -> List<Point> {
  var kept = List<Point>()
  for at, point in line {
    var is_kept = low <= point.value <= high
    for first in max(at - 10, 0)..=at {
      eleven = line[first..].first_items(11)
      if eleven.count(it => not (low <= it.value <= high)) >= 3 { is_kept = true }
    }

    if is_kept { kept.push(point) }
  }

  kept
}

type Distance = Int where 0 <= it <= 3
data Setup { marks_spikes: Bool, spike_distance: Distance, is_eased: Bool, is_delayed: Bool }

fn Setup.options(self) -> Options {
  Options {
    window: 20s,
    spikes: if @marks_spikes { :overflow } else { :fit },
    spike_distance: F64(@spike_distance),
    ease: if @is_eased { 250ms } else { 0s },
    delay: if @is_delayed { 2500ms } else { 0s },
    stale_limit: 4s,
  }
}

fn run_all(steps: [Step], options: Options) {
  var session = Session(options)
  for step in steps { session.run(step) }
  session.run(:draw(16))
  session.run(:draw(1000))
}

test "the rules hold for any steps" (steps: List<Step>, setup: Setup) {
  run_all(steps, setup.options())
}

// Most samples in a long session are from 0 to 10, so these limits are around and among them.
fn with_limits(options: Options, edit rng: random.Rng) -> Options {
  floor = [-300.0, 0.0, 0.5, 3.0][rng.below(4)]
  ceiling = [4.0, 9.5, 10.0, 300.0][rng.below(4)]
  base = Options { ..options, min_height: [0.0, 5.0, 20.0][rng.below(3)] }
  match rng.below(4) {
    0 => Options { ..base, floor }
    1 => Options { ..base, ceiling }
    else => Options { ..base, floor, ceiling }
  }
}

test "the rules hold for any steps, with limits" (steps: List<Step>, setup: Setup, seed: u64) {
  var rng = random.new(seed)
  run_all(steps, with_limits(setup.options(), edit rng))
}

// Mostly samples and frames, as in real use, so that there's enough in view for spikes and spells.
fn likely_step(edit rng: random.Rng) -> Step {
  name = Name.all[rng.below(3)]
  axis = Axis.all[rng.below(2)]
  match rng.below(47) {
    0 => :toggle(name)
    1 => :pan(axis, rng.float() * 2.0 - 1.2)
    2 => :zoom(axis, 0.5 + rng.float(), rng.float())
    3 => :hold(axis)
    4..=6 => :follow(axis)
    7..=8 => :add(name, i8(rng.below(30) - 25), (rng.float() - 0.5) * 2000.0)
    9..=27 => :add(name, i8(-rng.below(2)), rng.float() * 10.0)
    28 => :add_all(name, List.filled_by(3, _ => i8(rng.below(30) - 25)))
    29 => :forget_before(i8(-rng.below(30)))
    30 => :forget_after(i8(-rng.below(4)))
    31 => if rng.below(4) == 0 { :remove(name) } else { :show(name) }
    32 => :set_time_range(i8(-rng.below(40)), i8(rng.below(10) - 5))
    33 => :set_window(u8(rng.below(40)))
    34 => if rng.below(2) == 0 { :set_value_range(2, 8) } else { :follow(axis) }
    else => :draw(u16([0, 16, 100, 1000][rng.below(4)]))
  }
}

test "the rules hold through a long session" (seed: u64, setup: Setup) {
  var session = Session(setup.options()), rng = random.new(seed)
  for _ in 0..200 { session.run(likely_step(edit rng)) }
}

test "the rules hold through a long session with limits" (seed: u64, setup: Setup) {
  var rng = random.new(seed), session = Session(with_limits(setup.options(), edit rng))
  for _ in 0..200 { session.run(likely_step(edit rng)) }
}

test "the rules hold through a long session that's mostly on the clock" (seed: u64, setup: Setup) {
  var session = Session(setup.options()), rng = random.new(seed)
  for _ in 0..200 {
    session.run(match rng.below(50) {
      0 => :clear_clock
      1 => :set_clock(i8(rng.below(100) - 50))
      2..=11 => :set_clock(i8(rng.below(5) - 2))
      else => likely_step(edit rng)
    })
  }
}

// The sessions above seldom add anything that's older than all that a series holds.
test "the rules hold while history is paged in and forgotten" (seed: u64, setup: Setup) {
  var session = Session(setup.options()), rng = random.new(seed)
  for _ in 0..80 {
    oldest = session.points_of(:a).first().map(it => it.time.seconds() - session.base_second) else 0
    page = List.filled_by(rng.below(6), _ => i8(max(oldest - 1 - rng.below(3), -128)))
    session.run(match rng.below(10) {
      0..=2 => :add_all(:a, page)
      3 => :add(:a, page.first() else 0, 1.0)
      4 => :forget_before(i8((oldest + rng.below(8)).clamp(-128, 0)))
      else => likely_step(edit rng)
    })
  }
}

// The sessions above seldom have three far samples close together.
test "the rules hold for a stream that's full of far samples" (seed: u64, distance: Distance) {
  var session = Session(Options { spikes: :overflow, spike_distance: F64(distance) })
  var rng = random.new(seed)
  rarity = 3 + rng.below(6)
  for n in 0..80 {
    // A far sample is followed by two that aren't, or it could be part of the bulk.
    is_far = n % 3 == 0 and rng.below(rarity) < 3
    value = if is_far { (rng.float() - 0.5) * 2000.0 } else { rng.float() }
    session.run(:add(:a, 0, value))
    if n % 4 == 0 { session.run(:draw(1000)) }
  }
}
