// Looks for a reversal in every grouping column.
import ./duel { is_judged }
import ./reversal { has_full_reversal, split_reverses_with_records }
import ./search { Finding, count_reversals, is_broadest, reversals_among, strongest_duel }
import ./sheet { Record, Sheet }
import ./split { is_split_of, split }
import ./tally { Fewest }

// Whether a finding is what there is to find in this column of the records.
pub spec fn is_finding_of(
  finding: Finding,
  records: [Record],
  column: Size,
  fewest: Fewest,
) -> Bool {
  is_split_of(finding.split, records, column)
    and (finding.strongest is none) == (finding.split.cards.size < 2)
    and (if finding.strongest is some(pair) { is_judged(finding.split, pair, fewest) })
    and is_broadest(finding.strongest, finding.split, fewest)
    and (finding.verdict() == :full) == has_full_reversal(records, column, fewest)
    and finding.reversals == reversals_among(finding.split, finding.split.cards.size, fewest)
}

// There's a finding for each of the sheet's columns, in order. They're kept with their sheet and
// their fewest attempts, so that they can't be used with others.
pub type Survey {
  pub readonly sheet: Sheet,
  pub readonly fewest: Fewest,
  pub readonly findings: List<Finding>,
}
  claim @findings.size == @sheet.columns.size
  claim every at, finding in @findings {
    finding.column == @sheet.columns[at] and is_finding_of(finding, @sheet.records, at, @fewest)
  }

pub fn survey(sheet: Sheet, fewest: Fewest) -> Survey {
  claim identical(result.sheet, sheet) and result.fewest == fewest

  var findings = List<Finding>()
  for at, column in sheet.columns { findings.push(finding_in(sheet.records, at, column, fewest)) }
  Survey { sheet, fewest, findings }
}

fn finding_in(records: [Record], column: Size, heading: Str, fewest: Fewest) -> Finding {
  claim result.column == heading and is_finding_of(result, records, column, fewest)

  found = split(records, column)
  proof split_reverses_with_records(found, records, column, fewest)
  Finding {
    column: heading,
    strongest: strongest_duel(found, fewest),
    reversals: count_reversals(found, fewest),
    split: found,
  }
}
