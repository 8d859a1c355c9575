// Counts a table of written answers under a codebook.
import json { Json }
import ./codebook { Codebook }
import ./names { Answer, answer_of, Code, Written }

// No answer is given by more people than there are.
pub type Count = Int where 0 <= it <= 10_000_000_000

pub data Row is Json { answer: Written, count: Count }
pub type Rows = List<Row> where it.size <= 50_000, "can't have over 50,000 rows"

// How many people gave each answer.
pub type Tally = Map<Answer, Int>

// Adds up the rows that are the same answer, such as "French" and "french".
pub fn tally_of(rows: [Row]) -> Tally {
  claim result.values().sum() == rows.sum(row => row.count)

  var tally = Tally()
  for row in rows { tally.get_or_insert(answer_of(row.answer), 0) += row.count }

  tally
}

// What an edition publishes: a count for each category, and each unresolved answer's own count.
pub data Recoded { counts: Map<Code, Int>, unresolved: Tally }

pub data Totals { in_categories: Int, unresolved: Int, total: Int }

pub fn Recoded.totals(self) -> Totals {
  (in_categories, unresolved) = (@counts.values().sum(), @unresolved.values().sum())
  Totals { in_categories, unresolved, total: in_categories + unresolved }
}

pub spec fn Recoded.is_recoding(self, codebook: Codebook, tally: Tally) -> Bool {
  // Each category has a count, which is that of the answers that it alone lists.
  (every code: Code { @counts.has(code) == codebook.categories.has(code) })
    and (every code, count in @counts { count == counted_in(codebook, code, tally.entry_list()) })
    // Every other answer is shown as unresolved, with its whole count.
    and every answer: Answer {
      @unresolved.get(answer)
        == if codebook.listed_under(answer).size != 1 { tally.get(answer) } else { none }
    }
}

pub fn recode(codebook: Codebook, tally: Tally) -> Recoded {
  // The total never changes.
  claim result.counts.values().sum() + result.unresolved.values().sum() == tally.values().sum()
  claim result.is_recoding(codebook, tally)

  var counts = zero_counts(codebook), unresolved = Tally()
  spec rows = tally.entry_list()
  for at in 0..tally.size {
    invariant counts.values().sum() + unresolved.values().sum() == tally.values()[..at].sum()
    invariant every code: Code { counts.has(code) == codebook.categories.has(code) }
    invariant every code, count in counts { count == counted_in(codebook, code, rows[..at]) }
    invariant every answer: Answer {
      unresolved.get(answer)
        == if codebook.category_of(answer) is none
            and tally.position(answer) is some(i)
            and i < at {
              tally.get(answer)
            } else {
              none
            }
    }

    answer = tally.key_at(at)
    count = tally.value_at(at)
    if codebook.category_of(answer) is some(code) {
      counts[code] += count
    } else {
      unresolved[answer] = count
    }
  }

  Recoded { counts, unresolved }
}

fn zero_counts(codebook: Codebook) -> Map<Code, Int> {
  claim every code: Code { result.has(code) == codebook.categories.has(code) }
  claim every _, count in result { count == 0 }
  claim result.values().sum() == 0

  var counts = Map<Code, Int>()
  for code, _ in codebook.categories { counts[code] = 0 }

  counts
}

pub spec fn counted_in(codebook: Codebook, code: Code, rows: [MapEntry<Answer, Int>]) -> Int {
  rows.sum(row => if codebook.counts_in(row.key, code) { row.value } else { 0 })
}

pub spec fn is_counted_in(codebook: Codebook, codes: [Code], answer: Answer) -> Bool {
  listed = codebook.listed_under(answer)
  listed.size == 1 and codes.has(listed[0])
}

// Returns the answers that are counted in one of these categories.
pub fn answers_of(codebook: Codebook, codes: Set<Code>) -> Set<Answer> {
  claim every answer: Answer {
    result.has(answer) == is_counted_in(codebook, codes.keys(), answer)
  }

  var answers = Set<Answer>()
  for answer, listing in codebook.listings {
    if listing is [code] and codes.has(code) { answers.add(answer) }
  }

  answers
}

// Returns the table's rows for these answers.
pub fn rows_for(answers: Set<Answer>, tally: Tally) -> List<(Str, Int)> {
  claim result
    == tally.entry_list().filter(row => answers.has(row.key)).map(row => (row.key[..], row.value))
  claim result.sum(row => row.1)
    == tally.entry_list().sum(row => if answers.has(row.key) { row.value } else { 0 })

  var rows = List<(Str, Int)>()
  for answer, people in tally {
    if answers.has(answer) { rows.push((answer, people)) }
  }

  rows
}

// Nobody is counted in two categories, so their counts can be added up.
pub proof fn sum_of_categories(codes: [Code], codebook: Codebook, rows: [MapEntry<Answer, Int>]) {
  require codes.all_distinct(code => code)
  claim codes.sum(code => counted_in(codebook, code, rows))
    == rows.sum(row => if is_counted_in(codebook, codes, row.key) { row.value } else { 0 })

  last = codes.last() else return
  rest = codes[..codes.size - 1]
  sum_of_categories(rest, codebook, rows)
  prove every row in rows {
    (if is_counted_in(codebook, codes, row.key) { row.value } else { 0 })
      == (if is_counted_in(codebook, rest, row.key) { row.value } else { 0 })
        + (if codebook.counts_in(row.key, last) { row.value } else { 0 })
  }
}
