// Decides which vertical range the chart should have for the data that's in view.

import ./extent { Extent }
import ./options { Options, Period }
import ./value_range { ValueRange }

// A stretch of time for which the range has been too tall. It remembers all that was in view, so
// that the range doesn't shrink to fit a lull and expand again at the next peak.
pub data Spell { length: Period, needed: Extent }

// The goal is none until there has been some data.
pub type Scale { pub readonly goal: ValueRange? = none, pub readonly quiet: Spell? = none }
  claim @goal is not none or @quiet is none

pub fn Scale.new() -> Scale { Scale {} }

pub fn Scale.update(edit self, in_view: Extent?, elapsed: Period, options: Options) {
  // There's room for the data at once.
  claim if in_view is some(needed) { @goal is some(goal) and needed.is_inside(goal) }

  // Room is only given up at the end of a quiet spell, and never when the data has left the range.
  claim if old @goal is some(before) {
    @goal is some(goal)
      and (goal.covers(before)
        or (old @quiet is some(spell)
          and spell.length + elapsed >= options.quiet_spell
          and in_view is some(needed)
          and needed.is_inside(before)))
  }

  // A spell grows only as time passes, and only while the range stays as it is.
  claim if @quiet is some(spell) and spell.length > 0s {
    old @quiet is some(earlier)
      and spell.length == earlier.length + elapsed
      and identical(@goal, old @goal)
  }

  spell_so_far = @quiet.take()
  needed = in_view else return
  var goal = @goal else needed.fitted(options)
  if not needed.is_inside(goal) {
    goal = needed.stretching(goal, options.margin)
  } else if spell_so_far is some(earlier) {
    spell = Spell { length: earlier.length + elapsed, needed: earlier.needed.joined(needed) }
    if is_dwarfed(spell.needed, goal, options) {
      if spell.length < options.quiet_spell {
        @quiet = spell
        return
      }

      goal = spell.needed.fitted(options)
    }
  }

  @goal = goal
  if is_dwarfed(needed, goal, options) { @quiet = Spell { length: 0s, needed } }
}

fn is_dwarfed(needed: Extent, range: ValueRange, options: Options) -> Bool {
  needed.fitted(options).half_height() < range.half_height() * options.shrink_below
}
