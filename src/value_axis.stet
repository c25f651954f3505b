// The vertical axis. While it's following, it eases to the range that its Scale asks for.

import ./extent { Extent }
import ./glide { Glide }
import ./mode { Mode }
import ./options { Options, Period }
import ./scale { Scale, extent_is_inside, extent_is_lively, extent_is_snug, runs_on }
import ./value_range { ValueRange }

pub type ValueAxis {
  pub readonly mode: Mode = :following,
  pub readonly range: ValueRange,
  pub readonly scale: Scale,
  pub readonly glide: Glide = Glide {},
  // False while the range is only a placeholder, which isn't worth easing from.
  pub readonly is_placed: Bool = false,
}
  claim (@mode is :following and @is_placed) or @scale.target is none
  claim if @scale.target is some(target) {
    not @glide.is_done() or @range == target
  } else {
    @glide.is_done()
  }

pub fn ValueAxis.new(limits: ValueRange) -> ValueAxis {
  claim limits.covers(result.range)

  // If the limits would leave nothing of the placeholder, it keeps its height and moves inside
  // them.
  least = if limits.low >= 1.0 or limits.high <= 0.0 { 1.0 } else { 0.0 }
  ValueAxis { range: ValueRange.covering(0.0, 1.0).cut_to(limits, least), scale: Scale() }
}

pub spec fn ValueAxis.has_answered(self, in_view: Extent?, options: Options) -> Bool {
  @mode is :inspecting or @scale.has_answered(in_view, options)
}

// The most microseconds until the axis is settled, if the data stays the same.
pub spec fn ValueAxis.wait(self, in_view: Extent?, step: Period, options: Options) -> Int {
  if @scale.quiet is none { return @glide.left.micros() }
  @scale.wait(in_view, step, options) + options.ease.micros()
}

pub fn ValueAxis.advance(edit self, in_view: Extent?, elapsed: Period, options: Options) {
  proved require @scale.suits(options) and extent_is_inside(in_view, options.limits())

  claim @scale.suits(options)
  claim if options.limits().covers(old @range) { options.limits().covers(@range) }

  // The data has its room within the easing time.
  claim if @mode is :following and in_view is some(needed) and @glide.is_done() {
    needed.is_inside(@range)
  }

  claim if @scale.target is not none or (@mode is :following and in_view is not none) {
    @glide.left <= max(max(old @glide.left, options.ease) - elapsed, 0s)
  }

  // It doesn't settle on a range that's too tall.
  claim if @mode is :following and in_view is some(needed) and @is_settled() {
    extent_is_snug(needed, @range, options)
  }

  claim @is_placed == (old @is_placed or (@mode is :following and in_view is not none))

  // An axis that's held is left alone.
  claim @mode == old @mode and if @mode is :inspecting { identical(self, old self) }

  // The Scale's rules about the quiet spell hold for the axis too.
  claim @scale.quiet_for() <= (old @scale).quiet_for() + elapsed
  claim if (old @scale).target is some(before)
      and ((old @scale).quiet_for() + elapsed < options.quiet_spell
        or (in_view is some(needed) and extent_is_lively(needed, before, options))) {
    @scale.target is some(target) and target.covers(before)
  }

  claim if @scale.target is some(target)
      and ((old @scale).target != target
        or (in_view is some(needed) and extent_is_lively(needed, target, options))) {
    @scale.quiet_for() == 0s
  }

  claim if in_view is none { runs_on(old @scale, @scale, elapsed, options) }

  // While there's room and no shrink is due, the move carries on, and isn't started again.
  claim if (old @scale).target is some(before)
      and (old @scale).quiet_for() + elapsed < options.quiet_spell
      and extent_is_inside(in_view, before) {
    @scale.target == (old @scale).target and @glide.left == max(old @glide.left - elapsed, 0s)
  }

  // The easing never hides what's both on screen and in the target.
  claim if @scale.target is some(target) {
    @range.low <= max(old @range.low, target.low)
      and @range.high >= min(old @range.high, target.high)
  }

  claim @has_answered(in_view, options)
  claim if (old self).has_answered(in_view, options) and old @glide.left <= options.ease {
    @wait(in_view, elapsed, options)
      <= max((old self).wait(in_view, elapsed, options) - elapsed.micros(), 0)
  }

  if @mode is :inspecting { return }
  before = @scale.target
  @scale.update(in_view, elapsed, options)
  target = @scale.target else return
  if before != target and @is_placed { @glide.left = options.ease }
  @is_placed = true

  // Rounding, or making a thin range taller, mustn't take an edge past a limit on the way. One that
  // the person left beyond a limit eases back from there.
  @range = @range.toward(target, @glide.step(elapsed)).cut_to(options.limits().joined(@range))
}

// Holds a range that's worked out from the one on screen, so a placeholder is still a placeholder.
// This forgets the Scale's history, so the range is fitted afresh when the axis follows again.
pub fn ValueAxis.hold(edit self, range: ValueRange) {
  self = ValueAxis { mode: :inspecting, range, scale: Scale(), is_placed: @is_placed }
}

// Holds a range that the caller chose.
pub fn ValueAxis.set(edit self, range: ValueRange) {
  @hold(range)
  @is_placed = true
}

// Forgets the data that the range was chosen for, so that the next frame fits it afresh.
pub fn ValueAxis.refit(edit self) {
  @scale = Scale()
  @glide = Glide {}
}

pub fn ValueAxis.follow(edit self) { @mode = :following }

pub fn ValueAxis.is_settled(self) -> Bool { @glide.is_done() and @scale.quiet is none }
