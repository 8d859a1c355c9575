// A codebook is one edition's language list: its categories, and the written answers that each of
// them lists.
import json { Json }
import ./names { Answer, answer_of, Code, Name }

// `origins` are the categories of the previous edition that this one came from. That's just itself,
// unless a split or a merge made it. The first edition's categories have none.
pub data Category { name: Name, community: Code, origins: List<Code> }

// `listings` has the categories that list each answer. They're in order, and there's at least one.
pub data Codebook {
  categories: Map<Code, Category> = Map(),
  listings: Map<Answer, List<Code>> = Map(),
}

// A category as people write it down.
pub data Definition is Json { code: Code, name: Name, community: Code, answers: List<Name> }

pub type Refusal = code_taken(Code)

pub fn Codebook.of(definitions: [Definition]) -> Codebook {
  var codebook = Codebook {}
  for definition in definitions { codebook.define(definition, origins: []) }

  codebook
}

pub fn Codebook.define(edit self, definition: Definition, origins: [Code]) {
  Definition { code, name, community, answers } = definition
  if @categories.has(code) { fail Refusal.code_taken(code) }
  @categories[code] = Category { name, community, origins: copy origins }
  for written in answers {
    edit listing = @listings.get_or_insert(answer_of(written), [])
    listing.push_unique(code)
    listing.sort()
  }
}

pub fn Codebook.listing(self, answer: Answer) -> List<Code> { @listings.get(answer) else [] }

// Returns none if the answer is unresolved, because no category lists it or because several do.
pub fn Codebook.category_of(self, answer: Answer) -> Code? {
  claim if result is some(code) { @listings.get(answer) is some(codes) and codes == [code] }
  claim if result is none {
    not (@listings.get(answer) is some(codes) and codes.size == 1)
  }

  codes = try @listings.get(answer)
  [code] = codes else return none
  code
}
