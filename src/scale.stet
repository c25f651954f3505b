// Decides which vertical range the chart should have for the data that's in view.

import ./extent { Extent }
import ./options { Options, Period }
import ./value_range { ValueRange }

// A stretch of time for which the range has been too tall. It remembers all that was in view, so
// that the range doesn't shrink to fit a lull and expand again at the next peak.
pub data Spell { length: Period, needed: Extent }

// The goal is none until there has been some data.
pub type Scale { pub readonly goal: ValueRange? = none, pub readonly quiet: Spell? = none }

pub fn Scale.new() -> Scale { Scale {} }

pub fn Scale.update(edit self, in_view: Extent?, elapsed: Period, options: Options) {
  // There's room for the data at once.
  claim if in_view is some(needed) { @goal is some(goal) and needed.is_inside(goal) }

  // Room is only given up at the end of a quiet spell.
  spec longest_spell = if old @quiet is some(spell) { spell.length + elapsed } else { 0s }

  claim if old @goal is some(before) {
    @goal is some(goal) and (goal.covers(before) or longest_spell >= options.quiet_spell)
  }

  // A spell grows no faster than time passes, and ends if the data leaves the range.
  claim if @quiet is some(spell) { spell.length == 0s or spell.length == longest_spell }
  claim if in_view is some(needed) and old @goal is some(before) and not needed.is_inside(before) {
    @quiet is none and @goal is some(goal) and goal.covers(before)
  }

  spell_so_far = @quiet.take()
  needed = in_view else return
  goal = @goal else {
    @goal = needed.fitted(options)
    return
  }

  if not needed.is_inside(goal) {
    @goal = needed.stretching(goal, options.margin)
    return
  }

  if not is_dwarfed(needed, goal, options) { return }
  var spell = Spell { length: 0s, needed }
  if spell_so_far is some(earlier) and is_dwarfed(earlier.needed.joined(needed), goal, options) {
    spell = Spell { length: earlier.length + elapsed, needed: earlier.needed.joined(needed) }
  }

  if spell.length >= options.quiet_spell {
    @goal = spell.needed.fitted(options)
  } else {
    @quiet = spell
  }
}

fn is_dwarfed(needed: Extent, range: ValueRange, options: Options) -> Bool {
  needed.fitted(options).half_height() <= range.half_height() * options.shrink_below
}
