// Decides which vertical range the chart should have for the data that's in view.

import ./extent { Extent }
import ./options { Options, Period }
import ./value_range { ValueRange }

// A stretch of time for which the range has been too tall. It remembers all that was in view, so
// that the range doesn't shrink to fit a lull and expand again at the next peak.
pub data Spell { length: Period, needed: Extent }

spec fn Spell.with_view(self, in_view: Extent?) -> Extent {
  if in_view is some(needed) { @needed.joined(needed) } else { @needed }
}

// The target is none until there's data in view to fit. Holding the axis or hiding a series starts
// a new Scale, so then it's none again.
pub type Scale { pub readonly target: ValueRange? = none, pub readonly quiet: Spell? = none }
  claim if @quiet is some(spell) { @target is some(target) and spell.needed.is_inside(target) }

pub fn Scale.new() -> Scale { Scale {} }

pub spec fn Scale.quiet_for(self) -> Period { @quiet?.length else 0s }

// Whether two of the values are far enough apart to keep the range, even with no margins.
pub spec fn extent_is_lively(needed: Extent, range: ValueRange, options: Options) -> Bool {
  any low: F64 {
    any high: F64 {
      needed.has(low) and needed.has(high) and range.is_filled(low, high, options.shrink_below)
    }
  }
}

// Whether the data and its margins need at least `shrink_below` of the range's height.
pub spec fn extent_is_snug(needed: Extent, range: ValueRange, options: Options) -> Bool {
  range.is_filled(needed.fitted(options).low, needed.fitted(options).high, options.shrink_below)
}

// Whether the range has room for all that's in view, which may be nothing.
pub spec fn extent_is_inside(in_view: Extent?, range: ValueRange) -> Bool {
  if in_view is some(needed) { needed.is_inside(range) }
}

// Whether the target is within the limits, if there is one, and is too tall for all that a spell
// has seen.
pub spec fn Scale.suits(self, options: Options) -> Bool {
  if @target is some(target) {
    options.limits().covers(target)
      and if @quiet is some(spell) { is_dwarfed(spell.needed, target, options) }
  }
}

// What a frame with nothing in view does. A spell runs on, and ends by fitting all that it has
// seen.
pub spec fn runs_on(before: Scale, after: Scale, elapsed: Period, options: Options) -> Bool {
  spell = before.quiet else return identical(after, before)
  if spell.length + elapsed < options.quiet_spell {
    identical(after.target, before.target)
      and after.quiet is some(later)
      and later.length == spell.length + elapsed
      and identical(later.needed, spell.needed)
  } else {
    identical(after.target, spell.needed.fitted(options)) and after.quiet is none
  }
}

// Whether the scale has already answered this data, with room or with a spell.
pub spec fn Scale.has_answered(self, in_view: Extent?, options: Options) -> Bool {
  needed = in_view else return true
  @target is some(target)
    and needed.is_inside(target)
    and (@quiet is not none or not is_dwarfed(needed, target, options))
}

// The most microseconds until the last spell ends, if the data stays the same. One that remembers
// other data may be followed by a second, and each can end up to a step late.
pub spec fn Scale.wait(self, in_view: Extent?, step: Period, options: Options) -> Int {
  spell = @quiet else return 0
  whole = options.quiet_spell.micros() + step.micros()
  rest = max(whole - spell.length.micros(), step.micros())
  if in_view is some(needed) and identical(spell.needed, needed) { rest } else { rest + whole }
}

pub fn Scale.update(edit self, in_view: Extent?, elapsed: Period, options: Options) {
  proved require @suits(options) and extent_is_inside(in_view, options.limits())

  claim @suits(options)

  // There's room for the data at once.
  claim if in_view is some(needed) { @target is some(target) and needed.is_inside(target) }

  // Room is only given up at the end of a quiet spell, and never when the data has left the range.
  claim if old @target is some(before) {
    @target is some(target)
      and (target.covers(before)
        or (old @quiet is some(spell)
          and spell.length + elapsed >= options.quiet_spell
          and extent_is_inside(in_view, before)))
  }

  // Short of a shrink, a range that has room for the data stays as it is.
  claim if old @target is some(before)
      and (old self).quiet_for() + elapsed < options.quiet_spell
      and extent_is_inside(in_view, before) {
    identical(@target, old @target)
  }

  // A spell grows only as time passes, and only while the range stays as it is.
  claim if @quiet is some(spell) and spell.length > 0s {
    old @quiet is some(earlier)
      and spell.length == earlier.length + elapsed
      and identical(@target, old @target)
  }

  claim if @quiet is some(spell) and in_view is some(needed) { spell.needed.covers(needed) }

  // Only data that needs the room ends a spell without a shrink.
  claim if old @quiet is some(earlier)
      and old @target is some(before)
      and extent_is_inside(in_view, before)
      and is_dwarfed(earlier.with_view(in_view), before, options) {
    if earlier.length + elapsed < options.quiet_spell {
      @quiet is some(spell) and spell.length == earlier.length + elapsed
    } else {
      identical(@target, earlier.with_view(in_view).fitted(options))
    }
  }

  claim if in_view is none { runs_on(old self, self, elapsed, options) }

  // A range that dwarfs the data is always on its way to shrinking.
  claim if in_view is some(needed) and @target is some(target) and @quiet is none {
    extent_is_snug(needed, target, options)
  }

  // While the data stays the same, each update is a step toward the last shrink.
  claim @has_answered(in_view, options)
  claim if (old self).has_answered(in_view, options) {
    @wait(in_view, elapsed, options)
        <= max((old self).wait(in_view, elapsed, options) - elapsed.micros(), 0)
      and if old @quiet is none { identical(self, old self) }
  }

  // A spell remembers all that was in view, and a shrink leaves room for it.
  claim if old @quiet is some(earlier) {
    (@target is some(target) and earlier.needed.is_inside(target))
      and if @quiet is some(spell) and spell.length > 0s { spell.needed.covers(earlier.needed) }
  }

  // Lively data keeps its room, and ends the spell.
  claim if in_view is some(needed)
      and old @target is some(before)
      and extent_is_lively(needed, before, options) {
    @target is some(target) and target.covers(before)
  }

  claim if in_view is some(needed)
      and @target is some(target)
      and extent_is_lively(needed, target, options) {
    @quiet_for() == 0s
  }

  spell_so_far = @quiet.take()

  // An empty view adds nothing to what a spell has seen, and doesn't end it.
  needed = in_view else spell_so_far?.needed else return
  var target = @target else needed.fitted(options)
  if not needed.is_inside(target) {
    target = needed.stretching(target, options)
  } else if spell_so_far is some(earlier) {
    spell = Spell { length: earlier.length + elapsed, needed: earlier.needed.joined(needed) }
    prove if identical(earlier.needed, needed) { identical(spell.needed, needed) }
    if is_dwarfed(spell.needed, target, options) {
      if spell.length < options.quiet_spell {
        @quiet = spell
        return
      }

      target = spell.needed.fitted(options)
    }
  }

  @target = target
  if is_dwarfed(needed, target, options) { @quiet = Spell { length: 0s, needed } }
}

fn is_dwarfed(needed: Extent, range: ValueRange, options: Options) -> Bool {
  proved require needed.is_inside(options.limits())

  claim if extent_is_lively(needed, range, options) { not result }
  claim if identical(range, needed.fitted(options)) { not result }

  // Without this, the second claim is a long search through the arithmetic of `fitted`.
  prove range.half_height() * options.shrink_below <= range.half_height()
  needed.fitted(options).half_height() < range.half_height() * options.shrink_below
}
