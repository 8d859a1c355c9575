// An amendment is a proposal's net effect on a codebook, and whom that concerns. Amendments that
// don't overlap can go into one edition, where each does just what its reviewers were shown.
part proofs/amendments

import ./ambiguity { NameUse }
import ./changes { Change }
import ./codebook { Category, Codebook }
import ./names { Answer, Code }

pub data Amendment {
  categories: Map<Code, Category?>,   // what each changed category becomes, or none if it's retired
  listings: Map<Answer, List<Code>>,  // the same for listings, where an empty one is removed
  names: Set<Answer>,                 // the names and answers whose use changes
  concerned: Set<Code>,               // the categories that change, or that use one of `names`
  communities: Set<Code>,             // the communities of those categories
  recounted: Set<Code>,               // the old categories that retire, or gain or lose an answer
}

// Whether the amendment holds each difference between the two codebooks, and nothing else.
pub spec fn Amendment.is_difference(self, base: Codebook, amended: Codebook) -> Bool {
  are_changed_categories(@categories, base, amended)
    and are_changed_listings(@listings, base, amended)
}

spec fn are_changed_categories(
  changed: Map<Code, Category?>,
  base: Codebook,
  amended: Codebook,
) -> Bool {
  (every code: Code {
    changed.has(code) == (base.categories.get(code)?.name != amended.categories.get(code)?.name)
  }) and every code, category in changed { category == amended.categories.get(code) }
}

spec fn are_changed_listings(
  changed: Map<Answer, List<Code>>,
  base: Codebook,
  amended: Codebook,
) -> Bool {
  (every answer: Answer {
    changed.has(answer) == (base.listings.get(answer) != amended.listings.get(answer))
  }) and every answer, codes in changed { codes == amended.listed_under(answer) }
}

// Whether the amendment names every category that it touches, and each one's community.
pub spec fn Amendment.leaves_nobody_out(self, base: Codebook, amended: Codebook) -> Bool {
  (every code: Code {
    @recounted.has(code) == is_recounted(base, amended, code)
      and (@concerned.has(code) or not (@categories.has(code) or @recounted.has(code)))
  })
    and are_changed_names(@names, @concerned, base, amended)
    and has_communities(@communities, base, @concerned)
    and has_communities(@communities, amended, @concerned)
}

// `names` has each name whose use changes, and `sharing` each category that uses one, before or
// after.
spec fn are_changed_names(
  names: Set<Answer>,
  sharing: Set<Code>,
  base: Codebook,
  amended: Codebook,
) -> Bool {
  every name: Answer {
    if changes_use(base, amended, name) {
      names.has(name) and every code: Code {
        sharing.has(code) or not (uses_name(base, code, name) or uses_name(amended, code, name))
      }
    }
  }
}

spec fn changes_use(base: Codebook, amended: Codebook, name: Answer) -> Bool {
  base.listed_under(name) != amended.listed_under(name) or any code: Code {
    ambiguity.is_named(base, code, name) != ambiguity.is_named(amended, code, name)
  }
}

spec fn uses_name(codebook: Codebook, code: Code, name: Answer) -> Bool {
  codebook.lists(name, code) or ambiguity.is_named(codebook, code, name)
}

spec fn has_communities(communities: Set<Code>, codebook: Codebook, codes: Set<Code>) -> Bool {
  every code, category in codebook.categories {
    if codes.has(code) { communities.has(category.community) }
  }
}

pub fn between(base: Codebook, amended: Codebook) -> Amendment {
  claim result.is_difference(base, amended)

  // No category is made, renamed, retired or recounted behind its community's back.
  claim result.leaves_nobody_out(base, amended)

  categories = changed_categories(base, amended)
  listings = changed_listings(base, amended)
  recounted = recounted_categories(base, amended)
  (names, sharing) = changed_names(base, amended)
  concerned = Set.of(categories.keys()).union(recounted).union(sharing)
  communities = communities_of(base, concerned).union(communities_of(amended, concerned))
  Amendment { categories, listings, names, concerned, communities, recounted }
}

fn changed_categories(base: Codebook, amended: Codebook) -> Map<Code, Category?> {
  claim are_changed_categories(result, base, amended)

  var changed = Map<Code, Category?>()
  for code, category in amended.categories {
    invariant every done: Code {
      changed.has(done)
        == (not _rest.has(done)
          and amended.categories.get(done) is some(seen)
          and base.categories.get(done)?.name != seen.name)
    }

    invariant every done, seen in changed { seen == amended.categories.get(done) }

    if base.categories.get(code)?.name != category.name { changed[code] = category }
  }

  for code, _ in base.categories {
    invariant every done: Code {
      changed.has(done)
        == (base.categories.get(done)?.name != amended.categories.get(done)?.name
          and (amended.categories.has(done) or not _rest.has(done)))
    }

    invariant every done, seen in changed { seen == amended.categories.get(done) }

    if not amended.categories.has(code) { changed[code] = none }
  }

  changed
}

fn changed_listings(base: Codebook, amended: Codebook) -> Map<Answer, List<Code>> {
  claim are_changed_listings(result, base, amended)

  var changed = amended.listings.filter((answer, codes) => base.listings.get(answer) != codes)
  for answer, _ in base.listings {
    invariant every done: Answer {
      changed.has(done)
        == (base.listings.get(done) != amended.listings.get(done)
          and (amended.listings.has(done) or not _rest.has(done)))
    }

    invariant every done, codes in changed { codes == amended.listed_under(done) }

    if not amended.listings.has(answer) { changed[answer] = [] }
  }

  changed
}

// Returns the names whose use changes, and the categories that use them before or after.
fn changed_names(base: Codebook, amended: Codebook) -> (Set<Answer>, Set<Code>) {
  claim are_changed_names(result.0, result.1, base, amended)

  var names = Set<Answer>(), sharing = Set<Code>()
  (old_uses, new_uses) = (ambiguity.name_uses(base), ambiguity.name_uses(amended))
  used = Set.of(old_uses.keys() + new_uses.keys())
  for name in used {
    invariant every done: Answer {
      _rest.has(done)
        or old_uses.get(done) == new_uses.get(done)
        or (names.has(done)
          and has_users(sharing, old_uses.get(done))
          and has_users(sharing, new_uses.get(done)))
    }

    if old_uses.get(name) == new_uses.get(name) { continue }
    names.add(name)
    if old_uses.get(name) is some(use) { sharing.add_all(use.categories()) }
    if new_uses.get(name) is some(use) { sharing.add_all(use.categories()) }
  }

  prove every name: Answer {
    if changes_use(base, amended, name) { old_uses.get(name) != new_uses.get(name) }
  }

  (names, sharing)
}

fn communities_of(codebook: Codebook, codes: Set<Code>) -> Set<Code> {
  claim has_communities(result, codebook, codes)

  var communities = Set<Code>()
  for code, category in codebook.categories {
    if codes.has(code) { communities.add(category.community) }
  }

  communities
}

// Returns the answers that land somewhere else under the amended codebook.
pub fn moved_answers(base: Codebook, amended: Codebook) -> Set<Answer> {
  claim every answer: Answer {
    result.has(answer) == (base.category_of(answer) != amended.category_of(answer))
  }

  listed = base.listings.keys() + amended.listings.keys()
  Set.of(listed.filter(answer => base.category_of(answer) != amended.category_of(answer)))
}

pub spec fn is_recounted(base: Codebook, amended: Codebook, code: Code) -> Bool {
  base.categories.has(code)
    and (not amended.categories.has(code) or any answer: Answer {
      base.counts_in(answer, code) != amended.counts_in(answer, code)
    })
}

fn recounted_categories(base: Codebook, amended: Codebook) -> Set<Code> {
  claim every code: Code { result.has(code) == is_recounted(base, amended, code) }

  moved = moved_answers(base, amended)
  losers = Set.of(moved.filter_map(answer => base.category_of(answer)))
  gainers = Set.of(moved.filter_map(answer => amended.category_of(answer)))
  prove every code: Code {
    (losers.has(code) or gainers.has(code)) == any answer: Answer {
      base.counts_in(answer, code) != amended.counts_in(answer, code)
    }
  }

  Set.of(base.categories.keys().filter(code => {
    not amended.categories.has(code) or losers.has(code) or gainers.has(code)
  }))
}

pub fn Amendment.is_empty(self) -> Bool { @categories.is_empty() and @listings.is_empty() }

pub spec fn Amendment.only_renames(self, base: Codebook) -> Bool {
  (every answer: Answer { not @listings.has(answer) })
    and every code, changed in @categories { changed is not none and base.categories.has(code) }
}

pub fn Amendment.is_pure_renaming(self) -> Bool { @listings.is_empty() and @recounted.is_empty() }

// Two amendments that concern one category or one name could together do what neither does alone.
pub fn Amendment.overlaps(self, other: Amendment) -> Bool {
  @concerned.has_any(other.concerned) or @names.has_any(other.names)
}

pub spec fn none_overlap(amendments: [Frozen<Amendment>]) -> Bool {
  every at, amendment in amendments {
    every earlier in 0..at {
      (every code in amendment.concerned { not amendments[earlier].concerned.has(code) })
        and every name in amendment.names { not amendments[earlier].names.has(name) }
    }
  }
}

// Returns the position of the first amendment that overlaps an earlier one.
pub fn first_overlap(amendments: [Frozen<Amendment>]) -> Size? {
  claim (result is none) == none_overlap(amendments)

  var concerned = Set<Code>(), names = Set<Answer>()
  for at, amendment in amendments {
    invariant none_overlap(amendments[..at])
    invariant every code: Code {
      concerned.has(code) == any earlier in 0..at { amendments[earlier].concerned.has(code) }
    }

    invariant every name: Answer {
      names.has(name) == any earlier in 0..at { amendments[earlier].names.has(name) }
    }

    if concerned.has_any(amendment.concerned) or names.has_any(amendment.names) { return at }
    concerned.add_all(amendment.concerned)
    names.add_all(amendment.names)
  }

  none
}

// No two of them change the same category or listing.
pub spec fn are_apart(amendments: [Frozen<Amendment>]) -> Bool {
  every at, amendment in amendments {
    every earlier in 0..at {
      (every code, _ in amendment.categories { not amendments[earlier].categories.has(code) })
        and every answer, _ in amendment.listings { not amendments[earlier].listings.has(answer) }
    }
  }
}

// Whether `next` has all that the amendments hold, and carries everything else forward from `base`.
pub spec fn is_adoption(base: Codebook, amendments: [Frozen<Amendment>], next: Codebook) -> Bool {
  (every amendment in amendments { amendment.is_made_in(next) })
    and (every code: Code {
      amendments.any(amendment => amendment.categories.has(code)) or next.carries(base, code)
    })
    and (every code: Code {
      next.retired.has(code)
        == (base.retired.has(code)
          or amendments.any(amendment => amendment.categories.get(code) is some(none)))
    })
    and every answer: Answer {
      amendments.any(amendment => amendment.listings.has(answer))
        or next.listings.get(answer) == base.listings.get(answer)
    }
}

// Returns the next edition's codebook. No two of the amendments may overlap.
pub fn adopt(base: Codebook, amendments: [Frozen<Amendment>]) -> Codebook {
  claim if succeeds and are_apart(amendments) { is_adoption(base, amendments, result) }

  var next = changes.carried_forward(base)
  for done, amendment in amendments {
    invariant if are_apart(amendments) {
      every earlier in 0..done { amendments[earlier].is_made_in(next) }
    }

    invariant every code: Code {
      (any earlier in 0..done { amendments[earlier].categories.has(code) })
        or next.carries(base, code)
    }

    invariant every code: Code {
      next.retired.has(code)
        == (base.retired.has(code)
          or any earlier in 0..done { amendments[earlier].categories.get(code) is some(none) })
    }

    invariant every answer: Answer {
      (any earlier in 0..done { amendments[earlier].listings.has(answer) })
        or next.listings.get(answer) == base.listings.get(answer)
    }

    amendment.make_in(edit next)
  }

  next.check_size()
  next
}

pub spec fn Amendment.is_made_in(self, codebook: Codebook) -> Bool {
  (every code, category in @categories { codebook.categories.get(code) == category })
    and every answer, codes in @listings {
      codebook.listed_under(answer) == codes and codebook.listings.has(answer) == (codes.size > 0)
    }
}

fn Amendment.make_in(self, edit codebook: Codebook) {
  claim @is_made_in(codebook)
  claim every code: Code {
    @categories.has(code) or codebook.categories.get(code) == (old codebook).categories.get(code)
  }

  claim every code: Code {
    codebook.retired.has(code)
      == ((old codebook).retired.has(code) or @categories.get(code) is some(none))
  }

  claim every answer: Answer {
    @listings.has(answer) or codebook.listings.get(answer) == (old codebook).listings.get(answer)
  }

  for code, changed in @categories {
    if changed is some(category) {
      codebook.categories[code] = category
    } else {
      codebook.categories.swap_remove(code)
      codebook.retired.add(code)
    }
  }

  for answer, codes in @listings {
    if codes.is_empty() {
      codebook.listings.swap_remove(answer)
    } else {
      codebook.listings[answer] = codes
    }
  }
}

// Whether this is the amendment that turns `base` into `amended`.
pub spec fn Amendment.is_between(self, base: Codebook, amended: Codebook) -> Bool {
  amended.follows(base)
    and amended.succeeds_all_of(base)
    and amended.is_sound()
    and @is_difference(base, amended)
    and @leaves_nobody_out(base, amended)
}

// Whether every difference between two editions is one that an amendment has put to the category's
// community, and has reported as a recount if it is one.
pub spec fn account_for(amendments: [Frozen<Amendment>], base: Codebook, next: Codebook) -> Bool {
  (every code, category in base.categories {
    if is_recounted(base, next, code) {
      any amendment in amendments {
        amendment.recounted.has(code) and amendment.communities.has(category.community)
      }
    }
  })
    and every code, category in next.categories {
      base.categories.get(code)?.name == category.name
        or any amendment in amendments { amendment.communities.has(category.community) }
    }
}
