// What adopting amendments does to a codebook.
part of amendments

// The report and the frozen edition come from `adopt`, so what's proved of `changes.amend` only
// matters because the two agree.
pub proof fn adopting_gives_what_was_proposed(
  base: Codebook,
  amended: Codebook,
  amendment: Frozen<Amendment>,
  next: Codebook,
) {
  require amended.follows(base),
    amendment.is_difference(base, amended),
    is_adoption(base, [amendment], next)
  claim every code: Code { next.categories.get(code) == amended.categories.get(code) }
  claim every code: Code { next.retired.has(code) == amended.retired.has(code) }
  claim every answer: Answer { next.listed_under(answer) == amended.listed_under(answer) }
}

// What `is_between` says of an amendment, without the amended codebook, which isn't stored.
pub spec fn Amendment.fits(self, base: Codebook) -> Bool {
  (every code, _ in @categories { @category_fits(base, code) })
    and every answer, _ in @listings { @listing_fits(base, answer) }
}

spec fn Amendment.category_fits(self, base: Codebook, code: Code) -> Bool {
  @concerned.has(code) and match (base.categories.get(code), @categories.get(code) else none) {
    (some(was), some(renamed)) => @communities.has(was.community)
      and renamed.community == was.community
      and renamed.origins == [code]
    (some(was), none) => @communities.has(was.community)
      and @recounted.has(code)
      and (any _, changed in @categories { changed is some(made) and made.origins.has(code) })
      and every answer: Answer { @listings.has(answer) or not base.lists(answer, code) }
    (none, some(made)) => @communities.has(made.community)
      and not base.retired.has(code)
      and made.origins.size > 0
      and every origin in made.origins {
        base.categories.has(origin) and @categories.get(origin) is some(none)
      }
    (none, none) => false
  }
}

spec fn Amendment.listing_fits(self, base: Codebook, answer: Answer) -> Bool {
  codes = @listings.get(answer) else return true
  @names.has(answer)
    and (every code in codes {
      @concerned.has(code)
        and if @categories.get(code) is some(changed) {
          changed is not none
        } else {
          base.categories.has(code)
        }
    })
    and every code, category in base.categories {
      base.counts_in(answer, code) == (codes == [code])
        or (@recounted.has(code) and @communities.has(category.community))
    }
}

pub proof fn an_amendment_fits_its_base(amendment: Amendment, base: Codebook, amended: Codebook) {
  require base.is_sound(), amendment.is_between(base, amended)
  claim amendment.fits(base)

  prove every code, _ in amendment.categories { amendment.category_fits(base, code) }
  prove every answer, _ in amendment.listings { amendment.listing_fits(base, answer) } by {
    prove changes_use(base, amended, answer)
  }
}

pub proof fn fits_an_equal_codebook(amendment: Amendment, seen: Codebook, base: Codebook) {
  require seen == base, amendment.fits(seen)
  claim amendment.fits(base)

  prove every code: Code {
    seen.categories.get(code) == base.categories.get(code)
      and seen.retired.has(code) == base.retired.has(code)
  }

  prove every answer: Answer { seen.listings.get(answer) == base.listings.get(answer) }
}

pub proof fn fitting_amendments_are_apart(base: Codebook, amendments: [Frozen<Amendment>]) {
  require none_overlap(amendments), every amendment in amendments { amendment.fits(base) }
  claim are_apart(amendments)
}

// Amendments that don't overlap do nothing together that none of them does alone.
pub proof fn adopting_together(base: Codebook, amendments: [Frozen<Amendment>], next: Codebook) {
  require base.is_sound(), none_overlap(amendments), is_adoption(base, amendments, next)
  require every amendment in amendments { amendment.fits(base) }
  claim next.follows(base)
  claim next.succeeds_all_of(base)
  claim next.is_sound()
  claim account_for(amendments, base, next)

  prove every answer, codes in next.listings {
    codes.size > 0 and every code in codes { next.categories.has(code) }
  } by {
    stays_sound(base, amendments, next, answer)
  }
}

proof fn stays_sound(
  base: Codebook,
  amendments: [Frozen<Amendment>],
  next: Codebook,
  answer: Answer,
) {
  require base.is_sound(), none_overlap(amendments), is_adoption(base, amendments, next)
  require every amendment in amendments { amendment.fits(base) }
  claim if next.listings.get(answer) is some(codes) {
    codes.size > 0 and every code in codes { next.categories.has(code) }
  }

  if amendments.find_where(amendment => amendment.listings.has(answer)) is some(at) {
    prove amendments[at].listing_fits(base, answer)
    prove every code in next.listed_under(answer) { next.categories.has(code) } by {
      prove amendments[at].concerned.has(code)
    }
  }
}

// A category that an amendment makes has the same origins in any edition that adopts it.
pub proof fn stays_recorded(
  amendment: Amendment,
  base: Codebook,
  amended: Codebook,
  next: Codebook,
  change: Change,
) {
  require amendment.is_between(base, amended),
    amendment.is_made_in(next),
    change.is_recorded_in(amended)
  claim change.is_recorded_in(next)
}

pub proof fn adopting_renamings(base: Codebook, amendments: [Frozen<Amendment>], next: Codebook) {
  require is_adoption(base, amendments, next)
  require every amendment in amendments { amendment.fits(base) and amendment.only_renames(base) }
  claim next.is_renaming_of(base)
}

spec fn has_users(codes: Set<Code>, found: NameUse?) -> Bool {
  use = found else return true
  every code: Code {
    codes.has(code) or not (use.name_of.has(code) or use.listed_under.has(code))
  }
}
