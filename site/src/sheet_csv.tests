import ./helpers/imports { lines, problem }
import ./sheet { Record }
import ./tally { Tally }

test "cells that were copied from a spreadsheet are read, and blank rows are skipped" {
  text = "Pupil\tTopic\tTerm\tRight\tAsked\nAl\tSums\tFall\t1,200\t1,500\n\t\t\t\t\nal \tShapes\tFall\t0\t0\n"
  expect read(text).role == "Pupil" and read(text).columns == ["Topic", "Term"]
  expect lines(text) == ["Al Sums Fall 1200/1500", "Al Shapes Fall 0/0"]
}

test "a quote that isn't closed is reported with its line" {
  expect problem("Who,Shot,Hits,Tries\nAl,\"Near,2,5") == "Line 2: a quote isn't closed."
}

test "no text makes the reader panic" (text: Text) { _ = problem(text) }

test "what's written reads back the same" (label: Text, name: Text, successes: u8, failures: u8) {
  var sheet = Sheet.with_headings("=Who", ["Shot; or \"throw\""])
  tally = Tally { successes, attempts: Int(successes) + failures }
  sheet.add([Record { competitor: "-{name}", groups: [label], tally }])
  expect read(write(sheet)) == sheet
}
