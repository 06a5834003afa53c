// Shares a pass over the table among the cores, if it has enough piles to be worth that.
import parallel

// With fewer piles, a pass takes less time than the other cores do to start.
const min_shared_piles = 2000

fn is_worthwhile(pile_count: Int) -> Bool { pile_count >= min_shared_piles }

// `pile_count` is how many piles the whole pass visits.
pub inline fn map<T, U>(items: [T], pile_count: Int, f: pure fn(T) -> U) -> List<U> {
  if is_worthwhile(pile_count) { parallel.map(items, f) } else { items.map(f) }
}

// Passes `f` each item and its position.
pub inline fn edit_each<T>(edit items: [T], pile_count: Int, f: pure fn(Int, edit T)) {
  if is_worthwhile(pile_count) {
    items.parallel_each(f)
  } else {
    for at, edit item in items { f(at, edit item) }
  }
}
