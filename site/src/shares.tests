import ./examples { Example }
import ./helpers/values { study_of }
import ./sheet_csv

test "the bars show the very mix that each rate is worked out on" (step: Step) {
  found = study_of(Example.gardeners.original())
  for who, card in found.split.cards {
    percents = shares(found, who, step).map(share => 100.0 * share.rough())
    var rate = 0.0
    for subgroup, part in card.parts {
      if part.rough_rate() is some(known) {
        rate += known * percents[subgroup] / 100.0
      } else {
        expect percents[subgroup] == 0.0
      }
    }

    expect percents.sum().is_near(100.0, 1e-9)
    expect rate.is_near(found.runners[who].rate_at(step)?.rough() else -1.0, 1e-9)
  }
}

// Attempts that are up to a billion times each other.
type Digit = Int where 0 <= it <= 9
data Amount { first: Digit, zeros: Digit }

fn Amount.count(self) -> Int { min(@first * 10.pow(@zeros), 1_000_000_000) }

fn expected_text(part: i128, whole: i128) -> Text {
  if part == 0 { return "0%" }
  if part == whole { return "100%" }
  for decimals in 0..=6 {
    all = i128(100 * 10.pow(decimals))
    units = (2 * part * all + whole) / (2 * whole)
    if 0 < units < all {
      return "{(F64(Int(units)) / F64(10.pow(decimals))).to_fixed(decimals)}%"
    }
  }

  if 2 * part < whole { "<0.000001%" } else { ">99.999999%" }
}

// Bo may never have baked buns, which then leave Al's mix at the slider's far end.
test "all along the slider, a share has the fewest decimals that don't mislead" (
  buns: Amount,
  rye: Amount,
  bos_buns: Amount,
  drawn: Step,
) {
  (own, bos) = ([max(buns.count(), 1), max(rye.count(), 1)], [bos_buns.count(), 7])
  found = study_of(
    sheet_csv.read(
      "Baker,Loaf,Good,Attempts\nAl,Buns,0,{own[0]}\nAl,Rye,0,{own[1]}\nBo,Buns,0,{bos[0]}\nBo,Rye,0,{bos[1]}"
    )
  )
  same = [0, 1].map(at => if bos[at] == 0 { 0 } else { own[at] + bos[at] })
  (all_own, all_same) = (i128(own.sum()), i128(same.sum()))
  for step in [0, 1, drawn, 99, 100] {
    for at, share in shares(found, 0, step) {
      part = i128(own[at] * (100 - step)) * all_same + i128(same[at] * step) * all_own
      expect share.short_percent() == expected_text(part, 100 * all_own * all_same)
    }
  }
}
