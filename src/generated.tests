// Turns generated values into a run of editions. There are few answers and categories, so that the
// changes often overlap.
import ./amendments
import ./changes { Change, Split }
import ./codebook { Codebook }
import ./names { Code }
import ./recoding { Tally }
import ./samples { assign, definition, merge, rename }

pub type Word = a | b | c | d | e | f
pub type Pick = Int where 0 <= it < 12

pub type Step =
  | rename(Pick, Word)
  | split(Pick, List<Word>, List<Word>)
  | merge(Pick, Pick)
  | assign(Word, List<Pick>)

// Each count is a different power of ten, so a sum shows just which answers are in it.
pub fn tally() -> Tally {
  Map.of(Word.all, word => ("{word.name}", Int(10).pow(Int(word))))
}

pub fn first_codebook() -> Codebook {
  Codebook.of([
    definition("p", "P", "p", ["a", "b"]),
    definition("q", "Q", "q", ["c", "d"]),
    definition("r", "R", "r", ["d"]),
    definition("s", "S", "s", ["e"]),
  ])
}

// Any code that the change makes begins with `fresh`. It may be a change that's refused.
pub fn change_for(step: Step, base: Codebook, fresh: Code) -> Change {
  codes = base.categories.keys().sorted()
  match step {
    :rename(pick, word) => rename(codes[pick % codes.size], word.name)
    :split(pick, left, right) => :split(Split {
      code: codes[pick % codes.size],
      into: [
        definition("{fresh}l", "{fresh}l", fresh, left.map(word => "{word.name}")),
        definition("{fresh}r", "{fresh}r", fresh, right.map(word => "{word.name}")),
      ],
    })
    :merge(first, second) =>
      merge(codes[first % codes.size], codes[second % codes.size], fresh, fresh)
    :assign(word, picks) =>
      assign(word.name, picks.last_items(2).map(pick => codes[pick % codes.size]))
  }
}

// The changes for these steps, apart from any that would be refused. A step may pick a category
// that an earlier one made.
pub fn changes_for(steps: [Step], base: Codebook, fresh: Code) -> List<Change> {
  var accepted = List<Change>(), so_far = copy base
  for at, step in steps {
    tried = accepted + [change_for(step, so_far, "{fresh}-{at}")]
    so_far = changes.amend(base, tried) catch _ { continue }
    accepted = tried
  }

  accepted
}

// Each edition is made as a freeze makes it, by adopting the amendment for its steps.
pub fn codebooks_for(editions: [List<Step>]) -> List<Frozen<Codebook>> {
  var codebooks: List<Frozen<Codebook>> = [Frozen.of(first_codebook())]
  for at, steps in editions {
    base = codebooks[at].value
    amended = changes.amend(base, changes_for(steps, base, "e{at}"))
    codebooks.push(Frozen.of(amendments.adopt(base, [
      Frozen.of(amendments.between(base, amended)),
    ])))
  }

  codebooks
}

// A codebook to amend. Unlike the first, a later one has origins and may have retired codes.
pub fn codebook_after(editions: [List<Step>]) -> Codebook {
  codebooks_for(editions)[editions.size].value
}
