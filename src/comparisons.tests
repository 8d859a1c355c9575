import ./generated { Step, Word }

// Each table has the generated counts times its edition's number, so that two can't be mixed up.
fn edition_of(number: Int, codebook: Frozen<Codebook>) -> Results {
  Results {
    codebook,
    tally: Frozen.of(
      Map.of_pairs(generated.tally().map((answer, count) => (copy answer, count * number)))
    ),
    counts_from: number,
    release: number + 10,
  }
}

test "each person is in one group or in none, and in the same one in every edition" (
  steps: List<List<Step>>,
  skip: Bool,
) {
  codebooks = generated.codebooks_for(steps)
  first = if skip and codebooks.size > 1 { 2 } else { 1 }
  editions = List.filled_by(
    codebooks.size + 1 - first,
    at => edition_of(first + at, codebooks[first + at - 1]),
  )
  compared = across(first, editions)
  never_counted = Word.all.filter(
    word => editions.all(edition => edition.codebook.category_of("{word.name}") is none)
  )

  for at, edition in editions {
    number = first + at
    in_no_group = never_counted.sum(word => edition.tally[word.name])
    expect compared.editions[at] == EditionTotal {
      edition: number,
      counts_from: number,
      release: number + 10,
      in_no_group,
      total: 111_111 * number,
    }

    expect compared.groups.sum(group => group.counts[at].count) + in_no_group == 111_111 * number

    published = recoding.recode(edition.codebook.value, edition.tally.value)
    for group in compared.groups {
      counted = group.counts[at]
      expect counted.edition == number and counted.count * first == group.counts[0].count * number
      expect counted.count
        == counted.categories.sum(code => published.counts[code]) + counted.unresolved
    }
  }
}
