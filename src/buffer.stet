// A list that can drop and add items at its front without moving the rest each time. Unlike a
// Deque's, its items are always one slice.

pub type Buffer<T: Plain> {
  slots: List<T> = [],
  // The slots before this are spare.
  start: Size = 0,
  // How many spare slots `prepend` last set aside, which `trim` leaves for it.
  room: Size = 0,
  // The most slots that there were before the list was shortened. It still has their memory.
  longest: Size = 0,
} where start <= slots.size

pub fn Buffer.new() -> Buffer<T> { Buffer {} }

pub fn Buffer.items(self) -> [T] { @slots[@start..] }

pub fn Buffer.size(self) -> Size { @slots.size - @start }

pub fn Buffer.spare(self) -> Size { @start }

pub fn Buffer.insert(edit self, at: Size, item: T) {
  require at <= @size()

  claim identical(@items(), (old self).items()[..at] + [item] + (old self).items()[at..])

  if at == 0 and @size() > 0 { @prepend([item]) } else { @slots.insert(@start + at, item) }
}

// When this has to move the items, it makes room for a third as many again.
pub fn Buffer.prepend(edit self, more: [T]) {
  claim identical(@items(), more + (old self).items())

  if more.size > @start {
    @room = @size() / 3
    @slots.replace_range(0, @start, List.filled(@room + more.size, more[0]))
    @start = @room + more.size
  }

  @slots[@start - more.size..@start].copy_from(more)
  @start -= more.size
}

pub fn Buffer.append(edit self, take more: List<T>) {
  claim identical(@items(), (old self).items() + old more)

  @slots.append(more)
}

// Removes the items from this place on, and returns them.
pub fn Buffer.split_off(edit self, at: Size) -> List<T> {
  require at <= @size()

  claim identical(@items(), (old self).items()[..at])
    and identical(result, (old self).items()[at..])

  @slots.split_off(@start + at)
}

pub fn Buffer.truncate(edit self, count: Size) {
  require count <= @size()

  claim identical(@items(), (old self).items()[..count])

  @longest = max(@longest, @slots.size)
  @slots.truncate(@start + count)
}

// This moves the rest only once they're far outnumbered, so that a view can scroll through a long
// backlog with hardly any copying.
pub fn Buffer.drop_first(edit self, count: Size) {
  require count <= @size()

  claim identical(@items(), (old self).items()[count..])
  claim if count == 0 { identical(self, old self) }

  if count == 0 { return }
  @start += count
  if @start > 16 * @size() { @move_to_new_list() }
}

// Frees the spare slots if there are enough to be worth it. However often it's called, it moves
// only about ten items for each one that has been dropped.
pub fn Buffer.trim(edit self) {
  claim identical(@items(), (old self).items())
  claim 2 * @spare() <= @size()

  if @longest > @slots.size + @slots.size / 2 {
    @move_to_new_list()
  } else if @start > min(@room, @size() / 3) + @size() / 8 {
    // Staying in this list saves holding two at once, and growing the new one.
    longest = max(@longest, @slots.size)
    @slots.remove_range(0, @start)
    self = Buffer { slots: @slots.take(), longest }
  }
}

fn Buffer.move_to_new_list(edit self) { self = Buffer { slots: @slots.split_off(@start) } }
