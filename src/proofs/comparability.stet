// Why a group counts the same answers in every edition, and why the groups add up.
part of comparability

proof fn listed_groups_are_steady(
  found: [Group],
  labels: [Size],
  codebooks: [Frozen<Codebook>],
  numbers: Partition,
) {
  require are_sound(codebooks),
    is_smallest(codebooks, numbers),
    have_labels(found, labels, codebooks, numbers)
  claim every group in found { group.is_steady(codebooks) }
  claim share_out_answers(found, codebooks)

  prove every at, group in found {
    group.is_steady(codebooks) and every answer: Answer {
      group.holds(codebooks, answer) == (numbers.get(:answer(answer)) == labels[at])
    }
  } by {
    holds_its_numbers_answers(group, labels[at], codebooks, numbers)
  }

  prove every answer: Answer {
    if is_ever_counted(codebooks, answer) { found.any(group => group.holds(codebooks, answer)) }
  } by {
    if codebooks.find_where(codebook => codebook.listed_under(answer).size == 1) is some(edition) {
      code = codebooks[edition].listed_under(answer)[0]
      prove codebooks[edition].categories.has(code)
        and numbers.get(:answer(answer)) == numbers.get(:category(code))
      if numbers.get(:category(code)) is some(number) and labels.find(number) is some(at) {
        prove found[at].holds(codebooks, answer)
      }
    }
  }
}

proof fn holds_its_numbers_answers(
  group: Group,
  number: Size,
  codebooks: [Frozen<Codebook>],
  numbers: Partition,
) {
  require are_sound(codebooks),
    is_smallest(codebooks, numbers),
    group.is_number(number, codebooks, numbers)
  claim every answer: Answer {
    group.holds(codebooks, answer) == (numbers.get(:answer(answer)) == number)
  }

  claim group.is_steady(codebooks)

  prove every edition, codebook in codebooks {
    every answer: Answer {
      listed = codebook.listed_under(answer)
      if listed.size == 1 {
        group.categories[edition].has(listed[0]) == (numbers.get(:answer(answer)) == number)
      }
    }
  }
}

pub proof fn a_group_counts_its_people(
  group: Group,
  codebooks: [Frozen<Codebook>],
  edition: Int,
  tally: Tally,
  recoded: Recoded,
) {
  require group.is_steady(codebooks), 0 <= edition < codebooks.size
  require recoded.is_recoding(codebooks[edition].value, tally)
  require every code in group.categories[edition] { recoded.counts.has(code) }
  claim group.published_in(edition, recoded) == group.people_in(codebooks, tally)

  (codebook, codes, rows) =
    (codebooks[edition].value, group.categories[edition], tally.entry_list())
  recoding.sum_of_categories(codes, codebook, rows)
  prove codes.sum(code => recoded.counts.get(code) else 0)
    == codes.sum(code => recoding.counted_in(codebook, code, rows))
  sum_of_unresolved(group.unresolved_answers, codebook, tally, recoded)
}

proof fn sum_of_unresolved(answers: [Answer], codebook: Codebook, tally: Tally, recoded: Recoded) {
  require answers.all_distinct(answer => answer), recoded.is_recoding(codebook, tally)
  claim answers.sum(answer => recoded.unresolved.get(answer) else 0)
    == tally.entry_list()
      .sum(row => if answers.has(row.key) and codebook.listed_under(row.key).size != 1 {
        row.value
      } else {
        0
      })

  last = answers.last() else return
  rest = answers[..answers.size - 1]
  sum_of_unresolved(rest, codebook, tally, recoded)
  prove not rest.has(last)
}

// The groups together have everyone whose answer is ever counted in a category.
pub proof fn the_groups_add_up(found: [Group], codebooks: [Frozen<Codebook>], tally: Tally) {
  require share_out_answers(found, codebooks)
  claim found.sum(group => group.people_in(codebooks, tally)) + in_no_group(codebooks, tally)
    == tally.values().sum()

  rows = tally.entry_list()

  sum_by_rows_or_columns(
    found,
    rows,
    (group, row) => if group.holds(codebooks, row.key) { row.value } else { 0 },
    group => group.people_in(codebooks, tally),
    row => if is_ever_counted(codebooks, row.key) { row.value } else { 0 },
  )
}

// If no answer and no origin crosses the edge of some set of items, then no group does.
pub proof fn no_group_crosses(
  codebooks: [Frozen<Codebook>],
  numbers: Partition,
  is_in: fn(Item) -> Bool,
) {
  require is_smallest(codebooks, numbers)
  require every codebook in codebooks {
    every answer, codes in codebook.listings {
      codes.size != 1 or is_in(:answer(answer)) == is_in(:category(codes[0]))
    }
  }

  require every edition in 1..codebooks.size {
    every code, category in codebooks[edition].categories {
      every origin in category.origins { is_in(:category(origin)) == is_in(:category(code)) }
    }
  }

  claim every first, first_group in numbers {
    every second, second_group in numbers {
      first_group != second_group or is_in(first) == is_in(second)
    }
  }

  sides = two_sides(numbers, is_in)
  prove every item, _ in numbers {
    sides.get(item) == if is_in(item) { 1 } else { 0 }
  }

  prove every edition, codebook in codebooks {
    is_respected(codebook.value, edition == 0, sides)
  } by {
    prove is_respected(codebook.value, edition == 0, numbers)
  }
}

spec fn two_sides(numbers: Partition, is_in: fn(Item) -> Bool) -> Partition {
  claim result.keys() == numbers.keys()
  claim every at in 0..result.size {
    result.value_at(at) == if is_in(numbers.key_at(at)) { 1 } else { 0 }
  }

  var sides = numbers
  for at in 0..numbers.size {
    invariant sides.keys() == numbers.keys()
    invariant every done in 0..at {
      sides.value_at(done) == if is_in(numbers.key_at(done)) { 1 } else { 0 }
    }

    sides.value_at(at) = if is_in(numbers.key_at(at)) { 1 } else { 0 }
  }

  sides
}

spec fn is_done(
  codebooks: [Frozen<Codebook>],
  current: Int,
  done: [Code],
  edition: Int,
  code: Code,
) -> Bool {
  0 <= edition < codebooks.size
    and if edition < current {
      codebooks[edition].categories.has(code)
    } else {
      edition == current and done.has(code)
    }
}

spec fn are_filled_up_to(
  by_number: Map<Size, Group>,
  codebooks: [Frozen<Codebook>],
  numbers: Partition,
  current: Int,
  done: [Code],
) -> Bool {
  (every number, group in by_number {
    group.categories.size == codebooks.size
      and group.unresolved_answers.is_empty()
      and every edition, codes in group.categories {
        codes.all_distinct(code => code) and every code: Code {
          codes.has(code)
            == (is_done(codebooks, current, done, edition, code)
              and numbers.get(:category(code)) == number)
        }
      }
  })
    and every edition in 0..codebooks.size {
      every code: Code {
        if is_done(codebooks, current, done, edition, code) {
          numbers.get(:category(code)) is some(number) and by_number.has(number)
        }
      }
    }
}
