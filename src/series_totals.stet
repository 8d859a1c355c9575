// Adds up a series' written answers in each edition's table.
import ./codebook { Codebook }
import ./history
import ./names { Answer, Code }
import ./recoding { Tally }

// Returns a total or none for each of these consecutive editions. `codes` are the series'
// categories, which are in the last one.
pub fn totals(
  codebooks: [Frozen<Codebook>],
  tallies: [Frozen<Tally>],
  codes: Set<Code>,
) -> List<Int?> {
  require codebooks.size == tallies.size, codebooks.size > 0

  answers = answers_of(codebooks[codebooks.size - 1].value, codes)
  first = first_with_a_total(codebooks, codes)
  List.filled_by(tallies.size, edition => {
    if edition < first { none } else { count_of(answers, tallies[edition].value) }
  })
}

// A total from before a split that the series has only some of the parts of would be a historical
// count for those parts. An answer that has moved doesn't matter here, as it does to a category.
fn first_with_a_total(codebooks: [Frozen<Codebook>], codes: Set<Code>) -> Int {
  var ancestors = copy codes
  for edition in reverse 1..codebooks.size {
    ancestors = history.whole_origins(codebooks[edition].value, ancestors) else return edition
  }

  0
}

fn answers_of(codebook: Codebook, codes: Set<Code>) -> Set<Answer> {
  Set.of(codebook.listings.keys().filter(answer => {
    codebook.category_of(answer) is some(code) and codes.has(code)
  }))
}

fn count_of(answers: Set<Answer>, tally: Tally) -> Int {
  var count = 0
  for answer, people in tally {
    if answers.has(answer) { count += people }
  }

  count
}
