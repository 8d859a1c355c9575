// Builds the smallest groups whose counts can be compared across editions. The groups depend on the
// codebooks alone, so they hold for any table, even one in which nobody gave an answer that moved.
part proofs/comparability

import ./codebook { Codebook }
import ./names { Answer, Code }
import ./partition { Item, Link, Partition }
import ./recoding { Recoded, Tally }

// `categories` has the group's categories in each edition, from the oldest. `unresolved_answers`
// belong to one of those in some editions, and are unresolved in the others.
pub data Group { categories: List<List<Code>>, unresolved_answers: List<Answer> }

// Whether one of the group's categories counts this answer in some edition.
pub spec fn Group.holds(self, codebooks: [Frozen<Codebook>], answer: Answer) -> Bool {
  any edition in 0..min(codebooks.size, @categories.size) {
    any code in @categories[edition] { codebooks[edition].counts_in(answer, code) }
  }
}

// Whether what the group lists for each edition covers all the answers that it holds, once each,
// and no others.
pub spec fn Group.is_steady(self, codebooks: [Frozen<Codebook>]) -> Bool {
  @categories.size == codebooks.size
    and @unresolved_answers.all_distinct(answer => answer)
    and every edition, codes in @categories {
      codes.all_distinct(code => code) and every answer: Answer {
        listed = codebooks[edition].listed_under(answer)
        @holds(codebooks, answer)
          == if listed.size == 1 { codes.has(listed[0]) } else { @unresolved_answers.has(answer) }
      }
    }
}

// Each answer that's ever counted in a category is held by exactly one of the groups.
pub spec fn share_out_answers(found: [Group], codebooks: [Frozen<Codebook>]) -> Bool {
  every answer: Answer {
    is_ever_counted(codebooks, answer) == found.any(group => group.holds(codebooks, answer))
      and every at, group in found {
        every earlier in 0..at {
          not (group.holds(codebooks, answer) and found[earlier].holds(codebooks, answer))
        }
      }
  }
}

pub spec fn are_sound(codebooks: [Frozen<Codebook>]) -> Bool {
  every codebook in codebooks { codebook.is_sound() }
}

// How many people in this table gave one of the group's answers.
pub spec fn Group.people_in(self, codebooks: [Frozen<Codebook>], tally: Tally) -> Int {
  tally.entry_list().sum(row => if @holds(codebooks, row.key) { row.value } else { 0 })
}

// How many gave an answer that's unresolved in every edition.
pub spec fn in_no_group(codebooks: [Frozen<Codebook>], tally: Tally) -> Int {
  tally.entry_list().sum(row => if is_ever_counted(codebooks, row.key) { 0 } else { row.value })
}

// The codebooks are those of consecutive editions. The groups are in the order of their first code
// in the oldest. An answer that's unresolved in every edition is in none of them.
pub fn groups(codebooks: [Frozen<Codebook>]) -> List<Group> {
  // They're the smallest groups that are comparable.
  claim any numbers: Partition {
    is_smallest(codebooks, numbers) and are_listed(result, codebooks, numbers)
  }

  // Each has the same answers in every edition, and no answer is in two of them.
  claim if are_sound(codebooks) {
    (every group in result { group.is_steady(codebooks) }) and share_out_answers(result, codebooks)
  }

  numbers = group_numbers(codebooks)
  var by_number = grouped_categories(codebooks, numbers)
  add_unresolved_answers(edit by_number, codebooks, numbers)
  found = by_number.values()
  spec labels = by_number.keys()
  prove have_labels(found, labels, codebooks, numbers)
  prove if are_sound(codebooks) {
    (every group in found { group.is_steady(codebooks) }) and share_out_answers(found, codebooks)
  } by {
    listed_groups_are_steady(found, labels, codebooks, numbers)
  }

  found
}

fn grouped_categories(codebooks: [Frozen<Codebook>], numbers: Partition) -> Map<Size, Group> {
  claim every number, group in result {
    group.has_categories(number, codebooks, numbers) and group.unresolved_answers.is_empty()
  }

  claim every codebook in codebooks {
    every code, _ in codebook.categories {
      numbers.get(:category(code)) is some(number) and result.has(number)
    }
  }

  empty = Group { categories: List.filled(codebooks.size, List<Code>()), unresolved_answers: [] }
  var by_number = Map<Size, Group>()
  for edition, codebook in codebooks {
    invariant are_filled_up_to(by_number, codebooks, numbers, edition, [])

    codes = codebook.categories.keys().sorted()
    for done, code in codes {
      invariant are_filled_up_to(by_number, codebooks, numbers, edition, codes[..done])

      prove not codes[..done].has(code)
      spec before = by_number
      number = numbers[:category(code)]
      by_number.get_or_insert(number, empty).categories[edition].push(code)
      spec was = before.get(number) else empty
      prove not was.categories[edition].has(code)
        and was.categories[edition].all_distinct(other => other)
      prove (was.categories[edition] + [code]).all_distinct(other => other)
      prove by_number.get(number) is some(group)
        and group.unresolved_answers.is_empty()
        and group.categories
          == was.categories.with_item_at(edition, was.categories[edition] + [code])
      prove every at in 0..codebooks.size {
        every other: Code {
          is_done(codebooks, edition, codes[..done + 1], at, other)
            == (is_done(codebooks, edition, codes[..done], at, other)
              or (at == edition and other == code))
        }
      }
    }
  }

  by_number
}

fn add_unresolved_answers(
  edit by_number: Map<Size, Group>,
  codebooks: [Frozen<Codebook>],
  numbers: Partition,
) {
  proved require every _, group in by_number { group.unresolved_answers.is_empty() }
  claim by_number.keys() == (old by_number).keys()
  claim every at in 0..by_number.size {
    by_number.value_at(at).categories == (old by_number).value_at(at).categories
      and by_number.value_at(at).has_answers(by_number.key_at(at), codebooks, numbers)
  }

  answers = unresolved_answers(codebooks, numbers).keys().sorted()
  prove answers.all_distinct(answer => answer)
  for done, answer in answers {
    invariant by_number.keys() == (old by_number).keys()
    invariant every at in 0..by_number.size {
      by_number.value_at(at).categories == (old by_number).value_at(at).categories
    }

    invariant every at in 0..by_number.size {
      by_number.value_at(at).unresolved_answers.all_distinct(other => other)
    }

    invariant every at in 0..by_number.size {
      every other: Answer {
        by_number.value_at(at).unresolved_answers.has(other)
          == (answers[..done].has(other) and numbers.get(:answer(other)) == by_number.key_at(at))
      }
    }

    prove not answers[..done].has(answer)
    by_number[numbers[:answer(answer)]].unresolved_answers.push(answer)
  }
}

fn unresolved_answers(codebooks: [Frozen<Codebook>], numbers: Partition) -> Set<Answer> {
  claim every answer: Answer {
    result.has(answer) == (numbers.has(:answer(answer)) and is_ever_unresolved(codebooks, answer))
  }

  var answers = Set<Answer>()
  for item, _ in numbers {
    invariant every answer: Answer {
      answers.has(answer)
        == (numbers.has(:answer(answer))
          and not _rest.has(:answer(answer))
          and is_ever_unresolved(codebooks, answer))
    }

    if item is :answer(answer) and codebooks.any(codebook => codebook.is_unresolved(answer)) {
      answers.add(answer)
    }
  }

  answers
}

spec fn is_ever_unresolved(codebooks: [Frozen<Codebook>], answer: Answer) -> Bool {
  any codebook in codebooks { codebook.listed_under(answer).size != 1 }
}

spec fn Group.has_categories(
  self,
  number: Size,
  codebooks: [Frozen<Codebook>],
  numbers: Partition,
) -> Bool {
  @categories.size == codebooks.size and every edition, codes in @categories {
    codes.all_distinct(code => code) and every code: Code {
      codes.has(code)
        == (codebooks[edition].categories.has(code) and numbers.get(:category(code)) == number)
    }
  }
}

spec fn Group.has_answers(
  self,
  number: Size,
  codebooks: [Frozen<Codebook>],
  numbers: Partition,
) -> Bool {
  @unresolved_answers.all_distinct(answer => answer) and every answer: Answer {
    @unresolved_answers.has(answer)
      == (numbers.get(:answer(answer)) == number and is_ever_unresolved(codebooks, answer))
  }
}

// Whether the group lists just the items that have this number, once each.
pub spec fn Group.is_number(
  self,
  number: Size,
  codebooks: [Frozen<Codebook>],
  numbers: Partition,
) -> Bool {
  @has_categories(number, codebooks, numbers) and @has_answers(number, codebooks, numbers)
}

// Each group lists one number's items, and in each edition each category is in just one group.
pub spec fn are_listed(found: [Group], codebooks: [Frozen<Codebook>], numbers: Partition) -> Bool {
  any labels: List<Size> { have_labels(found, labels, codebooks, numbers) }
}

pub spec fn have_labels(
  found: [Group],
  labels: [Size],
  codebooks: [Frozen<Codebook>],
  numbers: Partition,
) -> Bool {
  labels.size == found.size
    and labels.all_distinct(number => number)
    and (every at, group in found { group.is_number(labels[at], codebooks, numbers) })
    and every codebook in codebooks {
      every code, _ in codebook.categories {
        numbers.get(:category(code)) is some(number) and labels.has(number)
      }
    }
}

// No other way of grouping is comparable unless each of its groups is made up of these.
pub spec fn is_smallest(codebooks: [Frozen<Codebook>], numbers: Partition) -> Bool {
  is_comparable(codebooks, numbers)
    and (every other: Partition {
      if is_comparable(codebooks, other) { partition.refines(numbers, other) }
    })
    and every answer: Answer {
      if numbers.has(:answer(answer)) { is_ever_counted(codebooks, answer) }
    }
}

pub spec fn is_ever_counted(codebooks: [Frozen<Codebook>], answer: Answer) -> Bool {
  any codebook in codebooks { codebook.listed_under(answer).size == 1 }
}

// How many of the group's people were left unresolved in an edition.
pub fn Group.unresolved_count(self, recoded: Recoded) -> Int {
  @unresolved_answers.sum(answer => recoded.unresolved.get(answer) else 0)
}

// The group's count is a sum of figures that the edition published. Nothing is ever apportioned.
pub fn Group.count(self, edition: Size, recoded: Recoded) -> Int {
  claim result == @published_in(edition, recoded)
  claim edition < @categories.size
    and every code in @categories[edition] { recoded.counts.has(code) }

  @categories[edition].sum(code => recoded.counts[code]) + @unresolved_count(recoded)
}

pub spec fn Group.published_in(self, edition: Int, recoded: Recoded) -> Int {
  (@categories.get(edition) else []).sum(code => recoded.counts.get(code) else 0)
    + @unresolved_answers.sum(answer => recoded.unresolved.get(answer) else 0)
}

// Each answer is in the group of any category that it's ever counted in, so no answer crosses
// between groups. And a category is in the group of those that it came from.
spec fn is_comparable(codebooks: [Frozen<Codebook>], numbers: Partition) -> Bool {
  every edition, codebook in codebooks { is_respected(codebook.value, edition == 0, numbers) }
}

spec fn is_respected(codebook: Codebook, is_oldest: Bool, numbers: Partition) -> Bool {
  (every answer, codes in codebook.listings {
    if codes.size == 1 {
      Link { from: :answer(answer), to: :category(codes[0]) }.is_inside(numbers)
    }
  })
    and every code, category in codebook.categories {
      numbers.has(:category(code))
        and (is_oldest or every origin in category.origins {
          Link { from: :category(origin), to: :category(code) }.is_inside(numbers)
        })
    }
}

fn group_numbers(codebooks: [Frozen<Codebook>]) -> Partition {
  claim is_smallest(codebooks, result)

  var links = Set<Link>()  // Most links are the same in every edition.
  for edition, codebook in codebooks {
    invariant every link in links {
      link.to is :category(_)
        and if link.from is :answer(answer) { is_ever_counted(codebooks, answer) }
    }

    invariant every other: Partition {
      if is_comparable(codebooks, other) {
        every link in links { link.is_inside(other) }
      }
    }

    links.extend(links_of(codebook.value, edition == 0))
  }

  partition.smallest(links.keys())
}

fn links_of(codebook: Codebook, is_oldest: Bool) -> List<Link> {
  claim every numbers: Partition {
    result.all(link => link.is_inside(numbers)) == is_respected(codebook, is_oldest, numbers)
  }

  claim every link in result {
    link.to is :category(_)
      and if link.from is :answer(answer) { codebook.listed_under(answer).size == 1 }
  }

  var links = List<Link>()
  for answer, codes in codebook.listings {
    if codes is [code] {
      links.push(Link { from: :answer(answer), to: :category(code) })
    }
  }

  for code, category in codebook.categories {
    links.push(Link { from: :category(code), to: :category(code) })  // so that it has a group
    if is_oldest { continue }
    for origin in category.origins {
      links.push(Link { from: :category(origin), to: :category(code) })
    }
  }

  links
}
