// A list that can drop and add items at its front without moving the rest each time. Unlike a
// Deque's, its items are always one slice.

// `drop_first` lets the spare slots build up to this many for each item, so that a view can scroll
// through a long backlog with hardly any copying.
const most_spare_per_item = 16

// When `prepend` has to move the items, it reserves a slot for every this many.
const items_per_reserved_slot = 3

// Besides those, `trim` leaves one spare slot for every this many items. So when it moves the items
// to the front, it moves at most this many for each one that has been dropped.
const items_per_tolerated_slot = 8

// `trim` gives up a list's memory once it has lost a slot from its end for every this many that are
// left. That moves at most this many items for each one that has been dropped.
const slots_per_lost_slot = 2

pub type Buffer<T: Plain> {
  slots: List<T> = [],
  // The slots before this are spare.
  start: Size = 0,
  // How many spare slots `prepend` last set aside, which `trim` leaves for it.
  reserved: Size = 0,
  // The most slots that there were before the list was shortened. It still has their memory.
  longest: Size = 0,
} where start <= slots.size

pub fn Buffer.new() -> Buffer<T> { Buffer {} }

pub fn Buffer.items(self) -> [T] { @slots[@start..] }

pub fn Buffer.size(self) -> Size { @slots.size - @start }

pub fn Buffer.spare(self) -> Size { @start }

pub fn Buffer.insert(edit self, at: Size, item: T) {
  require at <= @size()

  claim identical(@items(), (old self).items()[..at] + [item] + (old self).items()[at..])

  if at == 0 and @size() > 0 { @prepend([item]) } else { @slots.insert(@start + at, item) }
}

// When this has to move the items, it reserves slots so that the next calls won't have to.
pub fn Buffer.prepend(edit self, more: [T]) {
  claim identical(@items(), more + (old self).items())

  if more.size > @start {
    @reserved = @size() / items_per_reserved_slot
    @slots.replace_range(0, @start, List.filled(@reserved + more.size, more[0]))
    @start = @reserved + more.size
  }

  @slots[@start - more.size..@start].copy_from(more)
  @start -= more.size
}

pub fn Buffer.append(edit self, take more: List<T>) {
  claim identical(@items(), (old self).items() + old more)

  @slots.append(more)
}

// Removes the items from this place on, and returns them.
pub fn Buffer.split_off(edit self, at: Size) -> List<T> {
  require at <= @size()

  claim identical(@items(), (old self).items()[..at])
    and identical(result, (old self).items()[at..])

  @slots.split_off(@start + at)
}

pub fn Buffer.truncate(edit self, count: Size) {
  require count <= @size()

  claim identical(@items(), (old self).items()[..count])

  @longest = max(@longest, @slots.size)
  @slots.truncate(@start + count)
}

pub fn Buffer.drop_first(edit self, count: Size) {
  require count <= @size()

  claim identical(@items(), (old self).items()[count..])
  claim if count == 0 { identical(self, old self) }

  if count == 0 { return }
  @start += count
  if @start > most_spare_per_item * @size() { @move_to_new_list() }
}

// Frees the spare slots if there are enough to be worth it. However often it's called, it moves
// only about ten items for each one that has been dropped: 8 to the front, and 2 to a new list.
pub inline fn Buffer.trim(edit self) {
  claim identical(@items(), (old self).items())
  claim 2 * @spare() <= @size()

  if @longest > @slots.size + @slots.size / slots_per_lost_slot {
    @move_to_new_list()
  } else if @start > @spare_allowed() {
    @move_to_front()
  }
}

// This is at most 1/3 + 1/8 of the items, which is under the half that `trim` promises.
fn Buffer.spare_allowed(self) -> Size {
  min(@reserved, @size() / items_per_reserved_slot) + @size() / items_per_tolerated_slot
}

// Staying in this list saves holding two at once, and growing the new one.
fn Buffer.move_to_front(edit self) {
  longest = max(@longest, @slots.size)
  @slots.remove_range(0, @start)
  self = Buffer { slots: @slots.take(), longest }
}

fn Buffer.move_to_new_list(edit self) { self = Buffer { slots: @slots.split_off(@start) } }
