// A list that can drop its first items without moving the rest each time. Unlike a Deque's, its
// items are always one slice.

// The slots before `start` are spare.
pub type Buffer<T: Plain> { slots: List<T> = [], start: Size = 0 } where start <= slots.size

pub fn Buffer.new() -> Buffer<T> { Buffer {} }

pub fn Buffer.items(self) -> [T] { @slots[@start..] }

pub fn Buffer.size(self) -> Size { @slots.size - @start }

pub fn Buffer.spare(self) -> Size { @start }

pub fn Buffer.insert(edit self, at: Size, item: T) {
  require at <= @size()

  claim identical(@items(), (old self).items()[..at] + [item] + (old self).items()[at..])

  @slots.insert(@start + at, item)
}

pub fn Buffer.append(edit self, take more: List<T>) {
  claim identical(@items(), (old self).items() + old more)

  @slots.append(more)
}

// Removes the items from this place on, and returns them.
pub fn Buffer.split_off(edit self, at: Size) -> List<T> {
  require at <= @size()

  claim identical(@items(), (old self).items()[..at])
    and identical(result, (old self).items()[at..])

  @slots.split_off(@start + at)
}

pub fn Buffer.truncate(edit self, count: Size) {
  require count <= @size()

  claim identical(@items(), (old self).items()[..count])

  @slots.truncate(@start + count)
}

// This moves the rest only once they're far outnumbered, so that a view can scroll through a long
// backlog with hardly any copying.
pub fn Buffer.drop_first(edit self, count: Size) {
  require count <= @size()

  claim identical(@items(), (old self).items()[count..])
  claim if count == 0 { identical(self, old self) }

  if count == 0 { return }
  @start += count
  if @start > 16 * @size() { @slots = @slots.split_off(replace(edit @start, 0)) }
}

// Frees the spare slots if there are enough to be worth it. However often it's called, it moves at
// most eight items for each one that has been dropped.
pub fn Buffer.trim(edit self) {
  claim identical(@items(), (old self).items())
  claim 2 * @spare() <= @size()

  if @start > @size() / 8 { @slots.remove_range(0, replace(edit @start, 0)) }
}
