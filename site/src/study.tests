import ./duel { SubgroupCounts }
import ./examples { Example }
import ./helpers/values { study_of }
import ./sheet { Sheet }

fn names_at(found: Study, step: Step) -> List<Text> {
  found.ranking_at(step).map(standing => "{found.runners[standing.who].name} {standing.percent}")
}

test "the page finds the column that reverses, and the pair with the widest lead" {
  found = study_of(Example.bakers.original())
  expect found.column == "Loaf"
  expect found.duel == Duel {
    leader: 0,
    rival: 4,
    verdict: :full,
    subgroups: SubgroupCounts { shared: 4, opposed: 4, tied: 0 },
  }

  expect found.runners.map(runner => runner.tone) == [0, 2, 5, 8, 11]
}

test "each example opens on the column and the pair that it's there to show" {
  (example, column, leader, rival) = each(
    (Example.bakers, "Loaf", "Ada", "Elsa"),
    (Example.kidney, "Stone size", "Keyhole surgery", "Open surgery"),
    (Example.airlines, "Airport", "America West", "Alaska"),
    (Example.berkeley, "Department", "Men", "Women"),
    (Example.gardeners, "Seed", "Hana", "Ivo"),
  )
  found = study_of(example.original())
  expect found.column == column and found.compared_names() == (Text(leader), Text(rival))
}

test "the kidney operations change places as their mixes even out" {
  // The same mix is 357 small stones and 343 large. The lead of 4.57 points becomes one of 5.38 the
  // other way, so they meet 45.9% of the way there.
  found = study_of(Example.kidney.original())
  expect names_at(found, 0) == ["Keyhole surgery 82.6%", "Open surgery 78.0%"]
  expect names_at(found, 100) == ["Open surgery 83.3%", "Keyhole surgery 77.9%"]
  expect found.crossing() == 46
}

test "a pair on their own keep their colors, and get a mix of their own" {
  found = study_of(Example.gardeners.original(), Choice { pair: ("Jo", "Ivo"), is_pair_only: true })
  expect found.runners.map(runner => (runner.name, runner.tone)) == [("Ivo", 11), ("Jo", 5)]
  expect found.mix == [60, 80, 60, 30]
}

test "a choice that's no longer in the records is left to the page" {
  sheet = Example.bakers.original()
  stale = Choice { column: "Flour", pair: ("Ada", "Zed"), is_pair_only: true }
  expect study_of(sheet, stale) == study_of(sheet)
}

expect study_of(Sheet.blank()).duel is none
