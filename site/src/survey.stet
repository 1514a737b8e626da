// Looks for a reversal in every grouping column.
import ./duel { Duel, Verdict, count_reversals, strongest_duel }
import ./sheet { Sheet }
import ./split { Split, split }

// What one column showed. `reversals` counts the pairs that reverse fully.
pub data Finding { key column: Text, split: Split, strongest: Duel?, reversals: Int }

pub fn Finding.verdict(self) -> Verdict { @strongest?.verdict else :unknown }

// There's a finding for each of the sheet's columns, in order.
pub fn survey(sheet: Sheet) -> List<Finding> {
  var findings = List<Finding>()
  for at, column in sheet.columns {
    found = split(sheet.records, at)
    findings.push(Finding {
      column,
      strongest: strongest_duel(found),
      reversals: count_reversals(found),
      split: found,
    })
  }

  findings
}

// The position of the column to show if the teacher hasn't chosen one.
pub fn most_telling(findings: [Finding]) -> Size {
  require findings.size > 0
  claim result < findings.size
  claim every finding in findings {
    if finding.verdict() == :full { findings[result].verdict() == :full }
  }

  var best: Size = 0
  for at, finding in findings {
    if (finding.verdict().strength, finding.reversals)
        > (findings[best].verdict().strength, findings[best].reversals) {
      best = at
    }
  }

  best
}
