// Why a category loses its comparison just when it isn't alone on its side of a comparable group.
part of impact

spec fn is_alone(group: Group, edition: Int, codebook: Codebook) -> Bool {
  (group.categories.get(edition) else []).size == 1
    and every answer in group.unresolved_answers { codebook.listed_under(answer).size == 1 }
}

spec fn loses(group: Group, edition: Int, codebook: Codebook, code: Code) -> Bool {
  (group.categories.get(edition) else []).has(code) and not is_alone(group, edition, codebook)
}

spec fn is_lost(groups: [Group], edition: Int, codebook: Codebook, code: Code) -> Bool {
  any at in 0..groups.size { loses(groups[at], edition, codebook, code) }
}

proof fn the_groups_show_what_is_lost(
  groups: [Group],
  labels: [Size],
  base: Frozen<Codebook>,
  revised: Frozen<Codebook>,
  numbers: Partition,
  lost: LostComparisons,
) {
  require is_revision(base.value, revised.value),
    comparability.is_smallest([base, revised], numbers)
  require comparability.have_labels(groups, labels, [base, revised], numbers)
  require every code: Code {
    lost.discontinued.has(code) == is_lost(groups, 0, base.value, code)
  }

  require every code: Code {
    lost.without_history.has(code) == is_lost(groups, 1, revised.value, code)
  }

  claim lost.are_between(base.value, revised.value)

  spec codebooks: [Frozen<Codebook>] = [base, revised]
  prove codebooks[0].categories.keys() == base.categories.keys()
    and codebooks[1].categories.keys() == revised.categories.keys()
  prove every at, group in groups {
    every code in group.categories[0] {
      is_alone(group, 0, base.value) == is_continued(base.value, revised.value, code)
    }
  } by {
    old_side(group, labels[at], base, revised, numbers)
  }

  prove every at, group in groups {
    every code in group.categories[1] {
      is_alone(group, 1, revised.value) == has_history(base.value, revised.value, code)
    }
  } by {
    new_side(group, labels[at], base, revised, numbers)
  }

  prove every code: Code {
    base.categories.has(code) == any at in 0..groups.size { groups[at].categories[0].has(code) }
  }

  prove every code: Code {
    revised.categories.has(code) == any at in 0..groups.size { groups[at].categories[1].has(code) }
  }
}

// What `numbers` and the group have to do with the two codebooks.
spec fn is_group(
  group: Group,
  number: Size,
  base: Codebook,
  revised: Codebook,
  numbers: Partition,
) -> Bool {
  group.categories.size == 2
    and group.categories[0].all_distinct(code => code)
    and group.categories[1].all_distinct(code => code)
    and (every code: Code {
      group.categories[0].has(code)
          == (base.categories.has(code) and numbers.get(:category(code)) == number)
        and group.categories[1].has(code)
          == (revised.categories.has(code) and numbers.get(:category(code)) == number)
    })
    and (every answer: Answer {
      group.unresolved_answers.has(answer)
        == (numbers.get(:answer(answer)) == number
          and (base.listed_under(answer).size != 1 or revised.listed_under(answer).size != 1))
    })
    and (every answer, codes in base.listings {
      codes.size != 1 or numbers.get(:answer(answer)) == numbers.get(:category(codes[0]))
    })
    and (every answer, codes in revised.listings {
      codes.size != 1 or numbers.get(:answer(answer)) == numbers.get(:category(codes[0]))
    })
    and every code, category in revised.categories {
      every origin in category.origins {
        numbers.get(:category(origin)) == numbers.get(:category(code))
      }
    }
}

proof fn listed_group(
  group: Group,
  number: Size,
  base: Frozen<Codebook>,
  revised: Frozen<Codebook>,
  numbers: Partition,
) {
  require comparability.is_smallest([base, revised], numbers),
    group.is_number(number, [base, revised], numbers)
  claim is_group(group, number, base.value, revised.value, numbers)

  spec codebooks: [Frozen<Codebook>] = [base, revised]
  prove identical(codebooks[0], base) and identical(codebooks[1], revised)
}

proof fn old_side(
  group: Group,
  number: Size,
  base: Frozen<Codebook>,
  revised: Frozen<Codebook>,
  numbers: Partition,
) {
  require is_revision(base.value, revised.value),
    comparability.is_smallest([base, revised], numbers)
  require group.is_number(number, [base, revised], numbers)
  claim every code in group.categories[0] {
    is_alone(group, 0, base.value) == is_continued(base.value, revised.value, code)
  }

  listed_group(group, number, base, revised, numbers)
  prove every code in group.categories[0] {
    is_alone(group, 0, base.value) == is_continued(base.value, revised.value, code)
  } by {
    if is_continued(base.value, revised.value, code) {
      comparability.no_group_crosses(
        [base, revised],
        numbers,
        item => goes_with_old(base.value, revised.value, code, item),
      )
      prove every other in group.categories[0] { other == code } by {
        prove goes_with_old(base.value, revised.value, code, :category(other))
      }

      prove every answer in group.unresolved_answers { base.counts_in(answer, code) } by {
        prove goes_with_old(base.value, revised.value, code, :answer(answer))
      }

      only_item(group.categories[0], code)
    } else {
      alone_is_continued(group, number, base.value, revised.value, numbers, code)
    }
  }
}

spec fn goes_with_old(base: Codebook, revised: Codebook, code: Code, item: Item) -> Bool {
  match item {
    :category(other) => other == code or revised.came_from(other, code)
    :answer(answer) => base.counts_in(answer, code)
  }
}

proof fn alone_is_continued(
  group: Group,
  number: Size,
  base: Codebook,
  revised: Codebook,
  numbers: Partition,
  code: Code,
) {
  require is_revision(base, revised),
    is_group(group, number, base, revised, numbers),
    group.categories[0].has(code)
  claim if is_alone(group, 0, base) { is_continued(base, revised, code) }

  if is_alone(group, 0, base) {
    prove every other, _ in base.categories {
      (numbers.get(:category(other)) == number) == (other == code)
    }

    prove every other, category in revised.categories {
      (numbers.get(:category(other)) == number) == category.origins.has(code)
    } by {
      prove base.categories.has(category.origins[0])
    }
  }
}

proof fn new_side(
  group: Group,
  number: Size,
  base: Frozen<Codebook>,
  revised: Frozen<Codebook>,
  numbers: Partition,
) {
  require is_revision(base.value, revised.value),
    comparability.is_smallest([base, revised], numbers)
  require group.is_number(number, [base, revised], numbers)
  claim every code in group.categories[1] {
    is_alone(group, 1, revised.value) == has_history(base.value, revised.value, code)
  }

  listed_group(group, number, base, revised, numbers)
  prove every code in group.categories[1] {
    is_alone(group, 1, revised.value) == has_history(base.value, revised.value, code)
  } by {
    if has_history(base.value, revised.value, code) {
      comparability.no_group_crosses(
        [base, revised],
        numbers,
        item => goes_with_new(revised.value, code, item),
      )
      prove every other in group.categories[1] { other == code } by {
        prove goes_with_new(revised.value, code, :category(other))
      }

      prove every answer in group.unresolved_answers { revised.counts_in(answer, code) } by {
        prove goes_with_new(revised.value, code, :answer(answer))
      }

      only_item(group.categories[1], code)
    } else {
      alone_has_history(group, number, base.value, revised.value, numbers, code)
    }
  }
}

spec fn goes_with_new(revised: Codebook, code: Code, item: Item) -> Bool {
  match item {
    :category(other) => other == code or revised.came_from(code, other)
    :answer(answer) => revised.counts_in(answer, code)
  }
}

proof fn alone_has_history(
  group: Group,
  number: Size,
  base: Codebook,
  revised: Codebook,
  numbers: Partition,
  code: Code,
) {
  require is_revision(base, revised),
    is_group(group, number, base, revised, numbers),
    group.categories[1].has(code)
  claim if is_alone(group, 1, revised) { has_history(base, revised, code) }

  if is_alone(group, 1, revised) {
    prove every other, _ in revised.categories {
      (numbers.get(:category(other)) == number) == (other == code)
    }

    prove every other, _ in base.categories {
      (numbers.get(:category(other)) == number) == revised.came_from(code, other)
    }
  }
}

proof fn only_item(codes: [Code], code: Code) {
  require codes.has(code),
    codes.all_distinct(other => other),
    every other in codes { other == code }
  claim codes.size == 1
}

proof fn a_renaming_loses_nothing(
  base: Codebook,
  revised: Codebook,
  moved: [Move],
  lost: LostComparisons,
) {
  require base.is_sound(), revised.is_sound(), revised.is_renaming_of(base)
  require are_moves(moved, base, revised), lost.are_between(base, revised)
  claim moved.is_empty() and lost.discontinued.is_empty() and lost.without_history.is_empty()

  if moved.first() is some(move) {
    prove revised.listed_under(move.answer) == base.listed_under(move.answer)
  }

  if lost.discontinued.first() is some(code) { prove is_continued(base, revised, code) }
  if lost.without_history.first() is some(code) { prove has_history(base, revised, code) }
}
