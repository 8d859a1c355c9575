// A codebook is one edition's language list: its categories, and the written answers that each of
// them lists.
import json { Json }
import ./names { Answer, answer_of, Code, max_short_text_bytes, Name }

// `origins` are the categories of the previous edition that this one came from. That's just itself,
// unless a split or a merge made it. The first edition's categories have none.
pub data Category { name: Name, community: Code, origins: List<Code> }

// `listings` has the categories that list each answer. They're in order, and there's at least one.
// A code that's `retired` is never used again, so a code has one meaning across all editions.
pub data Codebook {
  categories: Map<Code, Category> = Map(),
  listings: Map<Answer, List<Code>> = Map(),
  retired: Set<Code> = Set(),
}

// A category as people write it down.
pub data Definition is Json { code: Code, name: Name, community: Code, answers: List<Name> }

// Each listed answer is listed by a category that's there, so there's a count to add it to.
pub spec fn Codebook.is_sound(self) -> Bool {
  every _, codes in @listings {
    codes.size > 0 and every code in codes { @categories.has(code) }
  }
}

// A category that's kept has its old community, and came from just itself. A new one has a code
// that was never used, and came from categories that have now retired.
pub spec fn Codebook.follows(self, base: Codebook) -> Bool {
  (every code, category in @categories {
    if base.categories.get(code) is some(kept) {
      category.community == kept.community and category.origins == [code]
    } else {
      not base.retired.has(code)
        and category.origins.size > 0
        and every origin in category.origins {
          base.categories.has(origin) and not @categories.has(origin)
        }
    }
  })
    and every code: Code {
      @retired.has(code)
        == (base.retired.has(code) or (base.categories.has(code) and not @categories.has(code)))
    }
}

// Each old category is kept or has something that came from it, so no series is left with nothing.
pub spec fn Codebook.succeeds_all_of(self, base: Codebook) -> Bool {
  every origin, _ in base.categories { @categories.has(origin) or @has_successor(origin) }
}

pub spec fn Codebook.came_from(self, code: Code, origin: Code) -> Bool {
  @categories.get(code) is some(category) and category.origins.has(origin)
}

pub spec fn Codebook.has_successor(self, origin: Code) -> Bool {
  any code, category in @categories { code != origin and category.origins.has(origin) }
}

// It has the same categories and listings as `base`, whatever they're now called.
pub spec fn Codebook.is_renaming_of(self, base: Codebook) -> Bool {
  (every answer: Answer { @listed_under(answer) == base.listed_under(answer) })
    and (every code: Code { @categories.has(code) == base.categories.has(code) })
    and every code, category in @categories { category.origins == [code] }
}

// The category is as it was and came from itself, or else neither codebook has it.
pub spec fn Codebook.carries(self, base: Codebook, code: Code) -> Bool {
  kept = base.categories.get(code) else return not @categories.has(code)
  @categories.get(code) is some(category)
    and category.name == kept.name
    and category.community == kept.community
    and category.origins == [code]
}

pub spec fn Codebook.listed_under(self, answer: Answer) -> [Code] { @listings.get(answer) else [] }

pub spec fn Codebook.counts_in(self, answer: Answer, code: Code) -> Bool {
  @listed_under(answer) == [code]
}

pub spec fn Codebook.lists(self, answer: Answer, code: Code) -> Bool {
  @listings.get(answer) is some(codes) and codes.has(code)
}

pub const max_categories = 10_000
pub const max_listed_answers = 50_000

pub type Refusal =
  | code_taken(Code)
  | unknown_category(Code)
  | just_made(Code)
  | blank
  | answer_too_long
  | list_too_large

pub fn Codebook.of(definitions: [Definition]) -> Codebook {
  claim if succeeds { result.is_sound() }
  claim if succeeds {
    every definition in definitions { result.categories.has(definition.code) }
  }

  var codebook = Codebook {}
  for definition in definitions { codebook.define(definition, origins: []) }

  codebook.check_size()
  codebook
}

pub fn Codebook.define(edit self, definition: Definition, origins: [Code]) {
  claim if succeeds {
    not (old @categories).has(definition.code)
      and not (old @retired).has(definition.code)
      and @categories.get(definition.code) is some(made)
      and made.origins == origins
      and made.community == definition.community
  }

  claim every other: Code {
    other == definition.code or @categories.get(other) == (old @categories).get(other)
  }

  claim identical(@retired, old @retired)
  claim if definition.answers.is_empty() { identical(@listings, old @listings) }
  claim if succeeds and (old self).is_sound() { @is_sound() }
  claim every answer: Answer {
    every other: Code {
      other == definition.code or @lists(answer, other) == (old self).lists(answer, other)
    }
  }

  Definition { code, name, community, answers } = definition
  if @categories.has(code) or @retired.has(code) { fail Refusal.code_taken(code) }
  if @categories.size >= max_categories { fail Refusal.list_too_large }
  _ = nonblank_answer(name)
  @categories[code] = Category { name, community, origins: copy origins }
  for written in answers {
    invariant if (old self).is_sound() { @is_sound() }

    edit listing = @listings.get_or_insert(listable_answer(written), [])
    add_in_order(edit listing, code)
  }
}

// A Name may be nothing but invisible characters. Listing that would count the people who wrote
// nothing.
pub fn nonblank_answer(name: Name) -> Answer {
  answer = answer_of(name)
  if answer.is_empty() { fail Refusal.blank }
  answer
}

// Matching can make an answer three times as long as it was written.
pub fn listable_answer(written: Name) -> Answer {
  answer = nonblank_answer(written)
  if answer.size > max_short_text_bytes { fail Refusal.answer_too_long }
  answer
}

pub fn add_in_order(edit codes: List<Code>, code: Code) {
  claim every other: Code {
    codes.has(other) == ((old codes).has(other) or other == code)
  }

  claim codes.size > 0

  at = codes.partition_point(other => other < code)
  if codes.get(at) != code { codes.insert(at, code) }
}

// An answer counts once for each category that lists it.
pub fn Codebook.check_size(self, max_answers: Int = max_listed_answers) {
  listed_answers = @listings.map((_, codes) => codes.size).sum()
  if @categories.size > max_categories or listed_answers > max_answers {
    fail Refusal.list_too_large
  }
}

// Returns the answers that each category lists, in order.
pub fn Codebook.answers_by_category(self) -> Map<Code, List<Answer>> {
  var answers = Map.of(@categories.keys(), code => (code, List<Answer>()))
  for answer in @listings.keys().sorted() {
    for code in @listings[answer] { answers[code].push(answer) }
  }

  answers
}

pub fn Codebook.listing(self, answer: Answer) -> List<Code> { @listings.get(answer) else [] }

pub fn Codebook.is_unresolved(self, answer: Answer) -> Bool {
  claim result == (@listed_under(answer).size != 1)

  @listings.get(answer) is not some([_])
}

// Returns none if the answer is unresolved, because no category lists it or because several do.
pub fn Codebook.category_of(self, answer: Answer) -> Code? {
  claim every code: Code { (result == code) == @counts_in(answer, code) }

  codes = try @listings.get(answer)
  [code] = codes else return none
  code
}
