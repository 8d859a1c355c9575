// Finds the names that could mean more than one category.
import json { Json }
import ./codebook { Codebook }
import ./names { Answer, answer_of, Code }

// How a codebook uses one name: as the name of some categories, and as an answer that some list.
pub data NameUse is Json { name: Answer, name_of: List<Code>, listed_under: List<Code> }

pub fn NameUse.categories(self) -> Set<Code> { Set.of(@name_of + @listed_under) }
pub fn NameUse.is_ambiguous(self) -> Bool { @categories().size > 1 }

pub fn name_uses(codebook: Codebook) -> Map<Answer, NameUse> {
  var uses = Map<Answer, NameUse>()
  for name, codes in codebook.listings {
    uses[name] = NameUse { name, name_of: [], listed_under: codes }
  }

  for code in codebook.categories.keys().sorted() {
    name = answer_of(codebook.categories[code].name)
    uses.get_or_insert(name, NameUse { name, name_of: [], listed_under: [] }).name_of.push(code)
  }

  uses
}

pub fn ambiguous_names(codebook: Codebook) -> List<NameUse> {
  name_uses(codebook).values().filter(use => use.is_ambiguous()).sorted_by(use => use.name[..])
}
