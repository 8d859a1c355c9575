// Why a category loses its comparison just when it isn't alone on its side of a comparable group.
part of impact

spec fn is_alone(group: Group, edition: Int, codebook: Codebook) -> Bool {
  (group.categories.get(edition) else []).size == 1
    and every answer in group.unresolved_answers { codebook.listed_under(answer).size == 1 }
}

spec fn loses(group: Group, edition: Int, codebook: Codebook, code: Code) -> Bool {
  (group.categories.get(edition) else []).has(code) and not is_alone(group, edition, codebook)
}

spec fn is_lost(groups: [Group], edition: Int, codebook: Codebook, code: Code) -> Bool {
  any at in 0..groups.size { loses(groups[at], edition, codebook, code) }
}

proof fn the_groups_show_what_is_lost(
  groups: [Group],
  labels: [Size],
  base: Frozen<Codebook>,
  amended: Frozen<Codebook>,
  numbers: Partition,
  lost: LostComparisons,
) {
  require can_be_amended_to(base.value, amended.value),
    comparability.is_smallest([base, amended], numbers)
  require comparability.have_labels(groups, labels, [base, amended], numbers)
  require every code: Code {
    lost.discontinued.has(code) == is_lost(groups, 0, base.value, code)
  }

  require every code: Code {
    lost.without_history.has(code) == is_lost(groups, 1, amended.value, code)
  }

  claim lost.are_between(base.value, amended.value)

  spec codebooks: [Frozen<Codebook>] = [base, amended]
  prove codebooks[0].categories.keys() == base.categories.keys()
    and codebooks[1].categories.keys() == amended.categories.keys()
  prove every at, group in groups {
    every code in group.categories[0] {
      is_alone(group, 0, base.value) == is_continued(base.value, amended.value, code)
    }
  } by {
    old_side(group, labels[at], base, amended, numbers)
  }

  prove every at, group in groups {
    every code in group.categories[1] {
      is_alone(group, 1, amended.value) == has_history(base.value, amended.value, code)
    }
  } by {
    new_side(group, labels[at], base, amended, numbers)
  }

  prove every code: Code {
    base.categories.has(code) == any at in 0..groups.size { groups[at].categories[0].has(code) }
  }

  prove every code: Code {
    amended.categories.has(code) == any at in 0..groups.size { groups[at].categories[1].has(code) }
  }
}

// What `numbers` and the group have to do with the two codebooks.
spec fn is_group(
  group: Group,
  number: Size,
  base: Codebook,
  amended: Codebook,
  numbers: Partition,
) -> Bool {
  group.categories.size == 2
    and group.categories[0].all_distinct(code => code)
    and group.categories[1].all_distinct(code => code)
    and (every code: Code {
      group.categories[0].has(code)
          == (base.categories.has(code) and numbers.get(:category(code)) == number)
        and group.categories[1].has(code)
          == (amended.categories.has(code) and numbers.get(:category(code)) == number)
    })
    and (every answer: Answer {
      group.unresolved_answers.has(answer)
        == (numbers.get(:answer(answer)) == number
          and (base.listed_under(answer).size != 1 or amended.listed_under(answer).size != 1))
    })
    and (every answer, codes in base.listings {
      codes.size != 1 or numbers.get(:answer(answer)) == numbers.get(:category(codes[0]))
    })
    and (every answer, codes in amended.listings {
      codes.size != 1 or numbers.get(:answer(answer)) == numbers.get(:category(codes[0]))
    })
    and every code, category in amended.categories {
      every origin in category.origins {
        numbers.get(:category(origin)) == numbers.get(:category(code))
      }
    }
}

proof fn listed_group(
  group: Group,
  number: Size,
  base: Frozen<Codebook>,
  amended: Frozen<Codebook>,
  numbers: Partition,
) {
  require comparability.is_smallest([base, amended], numbers),
    group.is_number(number, [base, amended], numbers)
  claim is_group(group, number, base.value, amended.value, numbers)

  spec codebooks: [Frozen<Codebook>] = [base, amended]
  prove identical(codebooks[0], base) and identical(codebooks[1], amended)
}

proof fn old_side(
  group: Group,
  number: Size,
  base: Frozen<Codebook>,
  amended: Frozen<Codebook>,
  numbers: Partition,
) {
  require can_be_amended_to(base.value, amended.value),
    comparability.is_smallest([base, amended], numbers)
  require group.is_number(number, [base, amended], numbers)
  claim every code in group.categories[0] {
    is_alone(group, 0, base.value) == is_continued(base.value, amended.value, code)
  }

  listed_group(group, number, base, amended, numbers)
  prove every code in group.categories[0] {
    is_alone(group, 0, base.value) == is_continued(base.value, amended.value, code)
  } by {
    if is_continued(base.value, amended.value, code) {
      comparability.no_group_crosses(
        [base, amended],
        numbers,
        item => goes_with_old(base.value, amended.value, code, item),
      )
      prove every other in group.categories[0] { other == code } by {
        prove goes_with_old(base.value, amended.value, code, :category(other))
      }

      prove every answer in group.unresolved_answers { base.counts_in(answer, code) } by {
        prove goes_with_old(base.value, amended.value, code, :answer(answer))
      }

      only_item(group.categories[0], code)
    } else {
      alone_is_continued(group, number, base.value, amended.value, numbers, code)
    }
  }
}

spec fn goes_with_old(base: Codebook, amended: Codebook, code: Code, item: Item) -> Bool {
  match item {
    :category(other) => other == code or amended.came_from(other, code)
    :answer(answer) => base.counts_in(answer, code)
  }
}

proof fn alone_is_continued(
  group: Group,
  number: Size,
  base: Codebook,
  amended: Codebook,
  numbers: Partition,
  code: Code,
) {
  require can_be_amended_to(base, amended),
    is_group(group, number, base, amended, numbers),
    group.categories[0].has(code)
  claim if is_alone(group, 0, base) { is_continued(base, amended, code) }

  if is_alone(group, 0, base) {
    prove every other, _ in base.categories {
      (numbers.get(:category(other)) == number) == (other == code)
    }

    prove every other, category in amended.categories {
      (numbers.get(:category(other)) == number) == category.origins.has(code)
    } by {
      prove base.categories.has(category.origins[0])
    }
  }
}

proof fn new_side(
  group: Group,
  number: Size,
  base: Frozen<Codebook>,
  amended: Frozen<Codebook>,
  numbers: Partition,
) {
  require can_be_amended_to(base.value, amended.value),
    comparability.is_smallest([base, amended], numbers)
  require group.is_number(number, [base, amended], numbers)
  claim every code in group.categories[1] {
    is_alone(group, 1, amended.value) == has_history(base.value, amended.value, code)
  }

  listed_group(group, number, base, amended, numbers)
  prove every code in group.categories[1] {
    is_alone(group, 1, amended.value) == has_history(base.value, amended.value, code)
  } by {
    if has_history(base.value, amended.value, code) {
      comparability.no_group_crosses(
        [base, amended],
        numbers,
        item => goes_with_new(amended.value, code, item),
      )
      prove every other in group.categories[1] { other == code } by {
        prove goes_with_new(amended.value, code, :category(other))
      }

      prove every answer in group.unresolved_answers { amended.counts_in(answer, code) } by {
        prove goes_with_new(amended.value, code, :answer(answer))
      }

      only_item(group.categories[1], code)
    } else {
      alone_has_history(group, number, base.value, amended.value, numbers, code)
    }
  }
}

spec fn goes_with_new(amended: Codebook, code: Code, item: Item) -> Bool {
  match item {
    :category(other) => other == code or amended.came_from(code, other)
    :answer(answer) => amended.counts_in(answer, code)
  }
}

proof fn alone_has_history(
  group: Group,
  number: Size,
  base: Codebook,
  amended: Codebook,
  numbers: Partition,
  code: Code,
) {
  require can_be_amended_to(base, amended),
    is_group(group, number, base, amended, numbers),
    group.categories[1].has(code)
  claim if is_alone(group, 1, amended) { has_history(base, amended, code) }

  if is_alone(group, 1, amended) {
    prove every other, _ in amended.categories {
      (numbers.get(:category(other)) == number) == (other == code)
    }

    prove every other, _ in base.categories {
      (numbers.get(:category(other)) == number) == amended.came_from(code, other)
    }
  }
}

proof fn only_item(codes: [Code], code: Code) {
  require codes.has(code),
    codes.all_distinct(other => other),
    every other in codes { other == code }
  claim codes.size == 1
}

proof fn a_renaming_loses_nothing(
  base: Codebook,
  amended: Codebook,
  moved: [Move],
  lost: LostComparisons,
) {
  require base.is_sound(), amended.is_sound(), amended.is_renaming_of(base)
  require are_moves(moved, base, amended), lost.are_between(base, amended)
  claim moved.is_empty() and lost.discontinued.is_empty() and lost.without_history.is_empty()

  if moved.first() is some(move) {
    prove amended.listed_under(move.answer) == base.listed_under(move.answer)
  }

  if lost.discontinued.first() is some(code) { prove is_continued(base, amended, code) }
  if lost.without_history.first() is some(code) { prove has_history(base, amended, code) }
}
