// Traces one category's count back through earlier editions, for as long as it really has one.
import ./codebook { Codebook }
import ./names { Answer, Code }
import ./recoding { Tally }

// A category's count in some edition: the whole of these categories, and any of its answers that
// were unresolved then.
pub data Figure { categories: List<Code>, count: Int }

// Returns a figure or none for each of these consecutive editions. The category is in the last one.
pub fn figures(
  codebooks: [Frozen<Codebook>],
  tallies: [Frozen<Tally>],
  code: Code,
) -> List<Figure?> {
  require codebooks.size == tallies.size, codebooks.size > 0
  claim result.size == codebooks.size

  // A category that came from a split has no count in any edition before the split.
  claim every edition in 0..codebooks.size {
    if was_split_off(codebooks, edition, code) {
      every earlier in 0..edition { result[earlier] is none }
    }
  }

  answers = answers_of(codebooks[codebooks.size - 1].value, code)
  var found: List<Figure?> = List.filled(codebooks.size, none), codes = Set.of([code])
  for edition in reverse 0..codebooks.size {
    invariant found.size == codebooks.size
    invariant every earlier in 0..edition { found[earlier] is none }
    invariant if is_carried_forward(codebooks, edition, code) {
      every other: Code { codes.has(other) == (other == code) }
    }

    invariant every later in max(edition, 1)..codebooks.size {
      not was_split_off(codebooks, later, code)
    }

    count = answers.filter_map(answer => tallies[edition].get(answer)).sum()
    found[edition] = Figure { categories: codes.keys().sorted(), count }
    if edition == 0 { break }
    codes = whole_origins(codebooks[edition].value, codes) else break
    if not holds_just(codebooks[edition - 1].value, codes, answers) { break }
  }

  found
}

// Whether the category shares an origin with another in this edition, and has been kept since.
spec fn was_split_off(codebooks: [Frozen<Codebook>], edition: Int, code: Code) -> Bool {
  0 <= edition < codebooks.size
    and has_sibling(codebooks[edition].value, code)
    and is_carried_forward(codebooks, edition + 1, code)
}

spec fn came_from(codebook: Codebook, code: Code, origin: Code) -> Bool {
  codebook.categories.get(code) is some(category) and category.origins.has(origin)
}

spec fn has_sibling(codebook: Codebook, code: Code) -> Bool {
  codebook.categories.get(code) is some(category) and any other, sibling in codebook.categories {
    other != code and sibling.origins.any(origin => category.origins.has(origin))
  }
}

spec fn is_carried_forward(codebooks: [Frozen<Codebook>], from: Int, code: Code) -> Bool {
  every edition in max(from, 0)..codebooks.size {
    codebooks[edition].categories.get(code)?.origins == [code]
  }
}

fn answers_of(codebook: Codebook, code: Code) -> Set<Answer> {
  Set.of(codebook.listings.keys().filter(answer => codebook.category_of(answer) == code))
}

// Returns what these categories came from, or none if another category came from it too.
fn whole_origins(codebook: Codebook, codes: Set<Code>) -> Set<Code>? {
  claim if result is some(origins) {
    every origin: Code {
      origins.has(origin) == any code in codes { came_from(codebook, code, origin) }
    }
  }

  claim if result is some(origins) {
    every code, category in codebook.categories {
      codes.has(code) or not category.origins.any(origin => origins.has(origin))
    }
  }

  var origins = Set<Code>()
  for code in codes {
    invariant every origin in origins {
      any done in codes { came_from(codebook, done, origin) }
    }

    invariant every done in codes {
      _rest.has(done) or every origin: Code {
        if came_from(codebook, done, origin) { origins.has(origin) }
      }
    }

    origins.extend(codebook.categories[code].origins)
  }

  is_shared = codebook.categories.any((code, category) => {
    not codes.has(code) and category.origins.any(origin => origins.has(origin))
  })

  if is_shared { none } else { origins }
}

// Whether these categories count nothing but these answers, and no other category counts any of
// them.
fn holds_just(codebook: Codebook, codes: Set<Code>, answers: Set<Answer>) -> Bool {
  codebook.listings.all((answer, listing) => {
    listing is not [_] or codes.has(listing[0]) == answers.has(answer)
  })
}
