// Sizing of the buffers that pages and workers reuse.

// Makes the list at least `size` long. A list that doubled would mostly be wasted, since each page
// needs about as much as the last.
pub inline fn fit<T: Copy>(edit list: List<T>, size: Int, filler: T) {
  from filler

  if list.size >= size { return }
  list.reserve_exact(size + size / 16 - list.size)
  list.grow_to(size + size / 16, filler)
}
