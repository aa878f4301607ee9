import random

fn Paged.to_list(self) -> List<T> { List.filled_by(@size, at => @get(at)) }

test "a paged list agrees with a plain one, and its copies keep their items" (seed: u32) {
  var rng = random.new(seed), paged = Paged<Int>.new(), plain = List<Int>()

  // Each round ends on a different page.
  for target in [3 * page_size + 1, page_size, 2 * page_size, 0] {
    (earlier, earlier_items) = (copy paged, copy plain)
    while plain.size != target {
      item = rng.below(1_000)
      if plain.size < target {
        paged.push(item)
        plain.push(item)
        at = rng.below(plain.size)
        paged.set(at, -item)
        plain[at] = -item
      } else {
        at = rng.below(plain.size)
        paged.swap_remove(at)
        _ = plain.swap_remove(at)
      }
    }

    var by_runs = List<Int>()
    while by_runs.size < paged.size { by_runs.extend(paged.run_from(by_runs.size)) }
    expect paged.to_list() == plain and by_runs == plain
    expect earlier.to_list() == earlier_items
  }
}
