// Sorts linked items into the smallest groups that no link crosses.
import graph { UnionFind }
import ./names { Answer, Code }

pub type Item = category(Code) | answer(Answer)
pub data Link { from: Item, to: Item }

// Each item's group. The numbers mean nothing, apart from which of them are equal.
pub type Partition = Map<Item, Size>

pub spec fn Link.is_inside(self, partition: Partition) -> Bool {
  partition.has(@from) and partition.get(@from) == partition.get(@to)
}

// Whether each group of `fine` lies within one group of `coarse`.
pub spec fn refines(fine: Partition, coarse: Partition) -> Bool {
  every first, first_group in fine {
    every second, second_group in fine {
      if first_group == second_group { coarse.get(first) == coarse.get(second) }
    }
  }
}

pub fn smallest(links: [Link]) -> Partition {
  claim every link in links { link.is_inside(result) }
  claim every item, _ in result { links.any(link => link.from == item or link.to == item) }
  claim every other: Partition {
    if links.all(link => link.is_inside(other)) { refines(result, other) }
  }

  var items = linked_items(links), sets = UnionFind()
  spec keys = items.keys()
  for done, link in links {
    invariant every earlier in links[..done] {
      sets.smallest_in_set(position(items, earlier.from))
        == sets.smallest_in_set(position(items, earlier.to))
    }

    invariant every other: Partition {
      if links.all(each_link => each_link.is_inside(other)) {
        every at in 0..keys.size {
          other.get(keys[at]) == other.get(keys[sets.smallest_in_set(at)])
        }
      }
    }

    _ = sets.union(position(items, link.from), position(items, link.to))
  }

  roots = sets.labels(items.size)
  for at in 0..items.size {
    invariant items.keys() == keys
    invariant every earlier in 0..at { items.value_at(earlier) == roots[earlier] }

    items.value_at(at) = roots[at]
  }

  items
}

// Returns every item that a link names, all in one group.
fn linked_items(links: [Link]) -> Partition {
  claim every link in links { result.has(link.from) and result.has(link.to) }
  claim every item, _ in result { links.any(link => link.from == item or link.to == item) }

  var items = Partition()
  for link in links {
    items[link.from] = 0
    items[link.to] = 0
  }

  items
}

fn position(items: Partition, item: Item) -> Size {
  items.position(item) else panic("each link's items were added")
}
