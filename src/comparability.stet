// Builds the smallest groups whose counts can be compared across editions. The groups depend on the
// codebooks alone, so they hold for any table, even one in which nobody gave an answer that moved.
import ./codebook { Codebook }
import ./names { Answer, Code }
import ./partition { Link, Partition }
import ./recoding { Recoded }

// `categories` has the group's categories in each edition, from the oldest. `unresolved_answers`
// belong to one of those in some editions, and are unresolved in the others.
pub data Group { categories: List<List<Code>>, unresolved_answers: List<Answer> }

// The codebooks are those of consecutive editions. The groups are in the order of their first code
// in the oldest. An answer that's unresolved in every edition is in none of them.
pub fn groups(codebooks: [Frozen<Codebook>]) -> List<Group> {
  numbers = group_numbers(codebooks)
  empty = Group { categories: List.filled(codebooks.size, List<Code>()), unresolved_answers: [] }
  var by_number = Map<Size, Group>()
  for edition, codebook in codebooks {
    for code in codebook.categories.keys().sorted() {
      by_number.get_or_insert(numbers[:category(code)], empty).categories[edition].push(code)
    }
  }

  for item, number in numbers {
    if item is :answer(answer) and codebooks.any(codebook => codebook.category_of(answer) is none) {
      by_number[number].unresolved_answers.push(answer)
    }
  }

  for _, edit group in by_number { group.unresolved_answers.sort() }

  by_number.values()
}

// How many of the group's people were left unresolved in an edition.
pub fn Group.unresolved_count(self, recoded: Recoded) -> Int {
  @unresolved_answers.filter_map(answer => recoded.unresolved.get(answer)).sum()
}

// The group's count is a sum of figures that the edition published. Nothing is ever apportioned.
pub fn Group.count(self, edition: Size, recoded: Recoded) -> Int {
  @categories[edition].sum(code => recoded.counts[code]) + @unresolved_count(recoded)
}

// Each answer is in the group of any category that it's ever counted in, so no answer crosses
// between groups. And a category is in the group of those that it came from.
spec fn is_comparable(codebooks: [Frozen<Codebook>], numbers: Partition) -> Bool {
  every edition, codebook in codebooks { is_respected(codebook.value, edition == 0, numbers) }
}

spec fn is_respected(codebook: Codebook, is_oldest: Bool, numbers: Partition) -> Bool {
  (every answer, codes in codebook.listings {
    if codes.size == 1 {
      Link { from: :answer(answer), to: :category(codes[0]) }.is_inside(numbers)
    }
  })
    and every code, category in codebook.categories {
      numbers.has(:category(code))
        and (is_oldest or every origin in category.origins {
          Link { from: :category(origin), to: :category(code) }.is_inside(numbers)
        })
    }
}

fn group_numbers(codebooks: [Frozen<Codebook>]) -> Partition {
  claim is_comparable(codebooks, result)

  // No other way of grouping is comparable unless each of its groups is made up of these.
  claim every other: Partition {
    if is_comparable(codebooks, other) { partition.refines(result, other) }
  }

  var links = Set<Link>()  // Most links are the same in every edition.
  for edition, codebook in codebooks {
    invariant every other: Partition {
      if is_comparable(codebooks, other) {
        every link in links { link.is_inside(other) }
      }
    }

    links.extend(links_of(codebook.value, edition == 0))
  }

  partition.smallest(links.keys())
}

fn links_of(codebook: Codebook, is_oldest: Bool) -> List<Link> {
  claim every numbers: Partition {
    result.all(link => link.is_inside(numbers)) == is_respected(codebook, is_oldest, numbers)
  }

  var links = List<Link>()
  for answer, codes in codebook.listings {
    if codes is [code] {
      links.push(Link { from: :answer(answer), to: :category(code) })
    }
  }

  for code, category in codebook.categories {
    links.push(Link { from: :category(code), to: :category(code) })  // so that it has a group
    if is_oldest { continue }
    for origin in category.origins {
      links.push(Link { from: :category(origin), to: :category(code) })
    }
  }

  links
}
