// A list that's cheap to copy and then edit, as a change does with a row. Its copies share the
// pages that neither has edited.

const page_size = 512

pub type Paged<T: Plain> {
  pages: List<Frozen<List<T>>> = [],
  pub readonly size: Size = 0,
  pub readonly items: ProofOnly<List<T>> = proof_only([]),
}
  claim @size == @items.size
  claim every i, item in @items { holds_at(@pages, i, item) }

spec fn holds_at<T: Plain>(pages: [Frozen<List<T>>], i: Int, item: T) -> Bool {
  0 <= i / page_size < pages.size
    and 0 <= i % page_size < pages[i / page_size].value.size
    and identical(pages[i / page_size].value[i % page_size], item)
}

pub fn Paged.new<T: Plain>() -> Paged<T> {
  claim result.items.size == 0

  Paged {}
}

pub inline fn Paged.get(self, at: Size) -> T {
  require at < @size
  claim identical(result, @items[at])

  @pages[at / page_size].value[at % page_size]
}

// Returns the items from `start` to the end of its page, which are quicker to loop over.
pub fn Paged.run_from(self, start: Size) -> [T] {
  require start < @size
  claim 0 < result.size <= @size - start and identical(result, @items[start..start + result.size])

  (page, offset) = (start / page_size, start % page_size)
  @pages[page].value[offset..min(page_size, offset + @size - start)]
}

pub fn Paged.set(edit self, at: Size, item: T) {
  require at < @size
  claim identical(@items, (old @items).with_item_at(at, item))

  @pages[at / page_size].edit_value(page => { page[at % page_size] = item })
  @items = proof_only(@items.with_item_at(at, item))
}

pub fn Paged.push(edit self, item: T) {
  claim identical(@items, old @items + [item])

  (page, offset) = (@size / page_size, @size % page_size)
  if page == @pages.size { @pages.push(Frozen.of([])) }
  @pages[page].edit_value(items => {
    items.truncate(offset)
    items.push(item)
  })

  @size += 1
  @items = proof_only(@items + [item])
}

// Removes an item, and moves the last one into the gap.
pub fn Paged.swap_remove(edit self, at: Size) {
  require at < @size
  claim identical(@items, (old @items).swap_removed(at))

  spec before = @items
  @set(at, @get(@size - 1))
  @size -= 1
  @items = proof_only(before.swap_removed(at))
}
