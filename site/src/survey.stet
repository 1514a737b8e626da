// Looks for a reversal in every grouping column.
import ./duel {
  Duel, Verdict, count_reversals, is_broadest, is_judged, reversals_among, strongest_duel,
}
import ./reversal { has_full_reversal, split_reverses_with_records }
import ./sheet { Record, Sheet }
import ./split { Split, is_split_of, split }
import ./tally { Fewest }

// What one column showed. `reversals` counts the pairs that reverse fully.
pub data Finding { key column: Text, split: Split, strongest: Duel?, reversals: Int }

pub fn Finding.verdict(self) -> Verdict { @strongest?.verdict else :unknown }

pub fn Finding.breadth(self) -> Int { @strongest?.breadth() else 0 }

// Whether a finding is what there is to find in this column of the records.
pub spec fn is_finding_of(
  finding: Finding,
  records: [Record],
  column: Size,
  fewest: Fewest,
) -> Bool {
  is_split_of(finding.split, records, column)
    and (finding.strongest is none) == (finding.split.cards.size < 2)
    and (if finding.strongest is some(pair) { is_judged(finding.split, pair, fewest) })
    and is_broadest(finding.strongest, finding.split, fewest)
    and (finding.verdict() == :full) == has_full_reversal(records, column, fewest)
    and finding.reversals == reversals_among(finding.split, finding.split.cards.size, fewest)
}

// There's a finding for each of the sheet's columns, in order. They're kept with their sheet and
// their fewest attempts, so that they can't be used with others.
pub type Survey {
  pub readonly sheet: Sheet,
  pub readonly fewest: Fewest,
  pub readonly findings: List<Finding>,
}
  claim @findings.size == @sheet.columns.size
  claim every at, finding in @findings {
    finding.column == @sheet.columns[at] and is_finding_of(finding, @sheet.records, at, @fewest)
  }

pub fn survey(sheet: Sheet, fewest: Fewest) -> Survey {
  claim identical(result.sheet, sheet) and result.fewest == fewest

  var findings = List<Finding>()
  for at, column in sheet.columns { findings.push(search(sheet.records, at, column, fewest)) }
  Survey { sheet, fewest, findings }
}

fn search(records: [Record], column: Size, heading: Str, fewest: Fewest) -> Finding {
  claim result.column == heading and is_finding_of(result, records, column, fewest)

  found = split(records, column)
  proof split_reverses_with_records(found, records, column, fewest)
  Finding {
    column: heading,
    strongest: strongest_duel(found, fewest),
    reversals: count_reversals(found, fewest),
    split: found,
  }
}

// The position of the column to show if the teacher hasn't chosen one.
pub fn most_telling(findings: [Finding]) -> Size {
  require findings.size > 0
  claim result < findings.size
  claim every finding in findings {
    if finding.verdict() == :full {
      findings[result].verdict() == :full and findings[result].breadth() >= finding.breadth()
    }
  }

  var best: Size = 0
  for at, finding in findings {
    if (finding.verdict().strength, finding.breadth(), finding.reversals)
        > (findings[best].verdict().strength, findings[best].breadth(), findings[best].reversals) {
      best = at
    }
  }

  best
}
