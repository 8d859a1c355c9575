// What replacing an edition's table does to its counts. A revision is a category's changed count.
part proofs/revisions

import json { Json }
import ./codebook { Codebook }
import ./names { Code }
import ./recoding { counted_in, Tally, Totals }

pub data Revision { code: Code, before: Int, after: Int }
pub data Report is Json { before: Totals, after: Totals, revisions: List<Revision> }

pub fn report(codebook: Codebook, old_table: Tally, new_table: Tally) -> Report {
  // It accounts for everyone in both tables.
  claim result.before.total == old_table.values().sum()
    and result.after.total == new_table.values().sum()
  claim result.revisions.sum(revision => revision.after - revision.before)
      + (result.after.unresolved - result.before.unresolved)
    == result.after.total - result.before.total

  // It has just the categories whose count changed, once each and in order, with the counts that
  // `recode` is proved to give them.
  claim every code: Code {
    result.revisions.any(revision => revision.code == code)
      == (codebook.categories.has(code)
        and counted_in(codebook, code, old_table.entry_list())
          != counted_in(codebook, code, new_table.entry_list()))
  }

  claim every revision in result.revisions {
    revision.before == counted_in(codebook, revision.code, old_table.entry_list())
      and revision.after == counted_in(codebook, revision.code, new_table.entry_list())
  }

  claim every at in 1..result.revisions.size {
    result.revisions[at - 1].code < result.revisions[at].code
  }

  (before, after) = (recoding.recode(codebook, old_table), recoding.recode(codebook, new_table))
  Report {
    before: before.totals(),
    after: after.totals(),
    revisions: changed_counts(before.counts, after.counts),
  }
}

fn changed_counts(before: Map<Code, Int>, after: Map<Code, Int>) -> List<Revision> {
  proved require every code: Code { before.has(code) == after.has(code) }
  claim result.sum(revision => revision.after - revision.before)
    == after.values().sum() - before.values().sum()
  claim every code: Code {
    result.any(revision => revision.code == code) == (before.get(code) != after.get(code))
  }

  claim every revision in result {
    before.get(revision.code) == revision.before and after.get(revision.code) == revision.after
  }

  claim every at in 1..result.size { result[at - 1].code < result[at].code }

  codes = before.keys().sorted()
  changed = codes.filter(code => before[code] != after[code])
  revisions = changed.map(code => Revision { code, before: before[code], after: after[code] })
  proof sum_over_codes(codes, before)
  proof sum_over_codes(codes, after)
  prove revisions.sum(revision => revision.after - revision.before)
    == changed.sum(code => (after.get(code) else 0) - (before.get(code) else 0))
  prove changed.sum(code => (after.get(code) else 0) - (before.get(code) else 0))
    == codes.sum(code => (after.get(code) else 0) - (before.get(code) else 0))
  revisions
}
