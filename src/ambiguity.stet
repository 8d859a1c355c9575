// Finds the names that could mean more than one category.
import json { Json }
import ./codebook { Codebook }
import ./names { Answer, answer_of, Code }

// How a codebook uses one name: as the name of some categories, and as an answer that some list.
pub data NameUse is Json { name: Answer, name_of: List<Code>, listed_under: List<Code> }

pub fn NameUse.categories(self) -> Set<Code> { Set.of(@name_of + @listed_under) }
pub fn NameUse.is_ambiguous(self) -> Bool { @categories().size > 1 }

pub spec fn is_named(codebook: Codebook, code: Code, name: Answer) -> Bool {
  codebook.categories.get(code) is some(category)
    and if answer_of(category.name) returns key { key == name }
}

pub fn name_uses(codebook: Codebook) -> Map<Answer, NameUse> {
  claim every name: Answer {
    (result.get(name)?.listed_under else []) == codebook.listed_under(name)
  }

  claim every name: Answer {
    every code: Code {
      (result.get(name) is some(use) and use.name_of.has(code)) == is_named(codebook, code, name)
    }
  }

  var uses = Map<Answer, NameUse>()
  for name, listed_under in codebook.listings {
    invariant every done, use in uses {
      use.name_of.is_empty() and codebook.listings.get(done) == use.listed_under
    }

    invariant every done, _ in codebook.listings { _rest.has(done) or uses.has(done) }

    uses[name] = NameUse { name, name_of: [], listed_under }
  }

  codes = codebook.categories.keys().sorted()
  for done, code in codes {
    invariant every name: Answer {
      (uses.get(name)?.listed_under else []) == codebook.listed_under(name)
    }

    invariant every name: Answer {
      every other: Code {
        (uses.get(name) is some(use) and use.name_of.has(other))
          == (codes[..done].has(other) and is_named(codebook, other, name))
      }
    }

    name = answer_of(codebook.categories[code].name)
    uses.get_or_insert(name, NameUse { name, name_of: [], listed_under: [] }).name_of.push(code)
  }

  uses
}

pub fn ambiguous_names(codebook: Codebook) -> List<NameUse> {
  name_uses(codebook).values().filter(use => use.is_ambiguous()).sorted_by(use => use.name[..])
}
