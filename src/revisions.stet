// What replacing an edition's table does to its counts.
import json { Json }
import ./codebook { Codebook }
import ./impact { Totals }
import ./names { Code }
import ./recoding { Tally }

pub data Revision { code: Code, before: Int, after: Int }
pub data Report is Json { before: Totals, after: Totals, revisions: List<Revision> }

pub fn report(codebook: Codebook, old_table: Tally, new_table: Tally) -> Report {
  (before, after) = (recoding.recode(codebook, old_table), recoding.recode(codebook, new_table))
  Report {
    before: impact.totals_of(before),
    after: impact.totals_of(after),
    revisions: changed_counts(before.counts, after.counts),
  }
}

fn changed_counts(before: Map<Code, Int>, after: Map<Code, Int>) -> List<Revision> {
  var changed = List<Revision>()
  for code, count in before {
    if after[code] != count {
      changed.push(Revision { code, before: count, after: after[code] })
    }
  }

  changed.sorted_by(revision => revision.code[..])
}
