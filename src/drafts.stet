// What a route works out ahead of its write, so that other writers don't wait. The proof of a write
// only knows the types of what it's given, so these types say what's true of them.
import ./amendments { Amendment }
import ./changes { Change }
import ./codebook { Codebook, Definition }
import ./validity

// No change can add a category to an empty list.
pub type Definitions = List<Definition> where it.size >= 1, "needs at least one category"

pub type FirstList { listed: Frozen<Codebook> }
  claim @listed.is_sound() and @listed.categories.size > 0

pub fn FirstList.new(definitions: Definitions) -> FirstList {
  FirstList { listed: Frozen.of(Codebook.of(definitions)) }
}

pub fn FirstList.codebook(self) -> Frozen<Codebook> {
  claim result.is_sound() and result.categories.size > 0

  @listed
}

pub type Draft {
  base: Frozen<Codebook>,
  pub readonly changes: Frozen<List<Change>>,
  pub readonly amendment: Frozen<Amendment>,
}
  claim if @base.is_sound() {
    validity.is_worked_out(@amendment.value, @base.value, @changes)
  }

pub fn Draft.new(base: Frozen<Codebook>, proposed: Frozen<List<Change>>) -> Draft {
  amended = changes.amend(base.value, proposed.value)
  Draft { base, changes: proposed, amendment: Frozen.of(amendments.between(base.value, amended)) }
}

pub fn Draft.amendment_for(self, base: Codebook) -> Frozen<Amendment> {
  claim if base.is_sound() { validity.is_faithful(result.value, base, @changes) }

  if base != @base.value { panic("a draft is for the edition that it was made from") }

  prove if base.is_sound() { @base.is_sound() }
  @amendment
}
