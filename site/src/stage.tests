import test_tabs { css, open_tab, role, wait }
import ./helpers/driving { add, open_example, open_imported, open_mine, slider }
import ./helpers/reading {
  adjusted, bar, ends, feet, headline, mix_key, note, recorded, sparkle_count, stripe_count,
  stripe_names,
}
import ./helpers/tables { classic, loaves }

with test_tabs

test "the slider turns the right foot of the rainbow inside out" {
  tab = open_tab("/")
  tones = [0, 2, 5, 8, 11]
  expect feet(tab, tones) == ([0, 2, 5, 8, 11], [0, 2, 5, 8, 11])

  tab.type(slider, "100")
  expect feet(tab, tones) == ([0, 2, 5, 8, 11], [11, 8, 5, 2, 0])
  expect adjusted(tab)
    == ["1 Elsa 67.9%", "2 Dev 64.1%", "3 Cleo 59.6%", "4 Bruno 56.9%", "5 Ada 50.6%"]
  expect recorded(tab)[0] == "1 Ada 68.0%"
}

test "partway along, the drawing and the ranking agree" {
  tab = open_tab("/")
  tab.type(slider, "45")
  expect tab.texts(css(".adjusted h3")) == ["45% of the way"]
  expect adjusted(tab)
    == ["1 Bruno 61.77%", "2 Ada 60.19%", "3 Elsa 58.70%", "4 Dev 58.34%", "5 Cleo 58.26%"]
  expect feet(tab, [0, 2, 5, 8, 11]).1 == [2, 0, 11, 8, 5]
}

test "the sparkle appears when Elsa passes Ada" {
  tab = open_tab("/")
  expect note(tab).contains("By 50% of the way to the same mix, Elsa will have passed Ada.")
  tab.type(slider, "49")
  expect sparkle_count(tab) == 0
  tab.type(slider, "50")
  expect sparkle_count(tab) == 1
}

test "the button glides the slider to its end and back" {
  tab = open_tab("/")
  tab.set_frame_rate(4)
  tab.click("Even out the mix")
  wait(5s)
  expect tab.value(slider) == "100"
  tab.click("Back to the start")
  wait(5s)
  expect tab.value(slider) == "0"
}

test "a glide stops at Pause, or when the slider is taken" {
  tab = open_tab("/")
  tab.click("Even out the mix")
  wait(1s)
  tab.click("Pause")
  paused = tab.value(slider)
  wait(1s)
  expect tab.value(slider) == paused and paused is "24" | "25"

  tab.click("Even out the mix")
  wait(1s)
  tab.type(slider, "10")
  wait(1s)
  expect tab.value(slider) == "10" and tab.is_visible("Even out the mix")
}

test "the bars start at each baker's own mix, and end up all the same" {
  tab = open_tab("/")
  tab.type(slider, "100")
  expect bar(tab, "recorded", 0) == [
    "Buns: 73% of the mix",
    "Baguette: 13% of the mix",
    "Rye: 7% of the mix",
    "Sourdough: 7% of the mix",
  ]

  expect note(tab).contains("“Buns” made up 73% of the attempts for Ada, and 12% for Elsa.")

  // Of all 760 loaves, 250 were buns, 150 baguettes, 160 rye and 200 sourdough.
  for tone in [0, 11] {
    expect bar(tab, "adjusted", tone) == [
      "Buns: 33% of the mix",
      "Baguette: 20% of the mix",
      "Rye: 21% of the mix",
      "Sourdough: 26% of the mix",
    ]
  }

  expect mix_key(tab) == ["Buns", "Baguette", "Rye", "Sourdough"]
}

test "a share that's nearly all or nothing doesn't read as 100% or 0%" {
  tab = open_imported(
    "Baker,Loaf,Successes,Attempts\nAl,Buns,900,1000\nAl,Rye,1,4\nBo,Buns,2,2\nBo,Rye,300,1000"
  )
  expect note(tab).contains("“Buns” made up 99.6% of the attempts for Al, and 0.2% for Bo.")
  expect bar(tab, "recorded", 0) == ["Buns: 99.6% of the mix", "Rye: 0.4% of the mix"]
}

test "a share that's far from all or nothing is a whole percentage, and one that's really nothing is 0%" {
  tab = open_imported(classic + "Cy,Rye,1,4")
  for (rival, share) in [("Bo", "9%"), ("Cy", "0%")] {
    tab.type("With", rival)
    expect note(tab).contains("“Buns” made up 91% of the attempts for Al, and {share} for {rival}.")
  }
}

test "the note names two subgroups that the same mix leaves out, and counts three" {
  records = loaves(["Al,Buns,1,2", "Al,Rye,1,2", "Al,Pita,1,2", "Bo,Buns,1,4"])
  expect note(open_imported(records))
    .ends_with("The same mix leaves out Rye and Pita, which not everyone tried.")
  expect note(open_imported(records + "\nAl,Soda,1,2"))
    .ends_with("The same mix leaves out 3 subgroups, which not everyone tried.")
}

test "the key to the bars names eight subgroups, but only the ends of nine" {
  records = List.filled_by(9, at => "Al,L{at + 1},{at + 1},10")
  expect mix_key(open_imported(loaves(records[..8])))
    == ["L8", "L7", "L6", "L5", "L4", "L3", "L2", "L1"]
  expect mix_key(open_imported(loaves(records))) == ["L9", "…", "L1"]
}

test "a bar's parts are as wide as their shares, and shaded as the key says" {
  tab = open_tab("/")
  whole = tab.bounding_box(css(".recorded .tone-0 .mix-bar")).width
  buns = css(".recorded .tone-0 .mix-bar span:first-child")
  expect (tab.bounding_box(buns).width / whole).is_near(110.0 / 150.0, 0.005)
  for it in [buns, css(".mix-key span:first-of-type i")] {
    expect (tab.attribute(it, "style") else "").contains("--shade: 0%")
  }
}

test "each stripe carries its own baker's name at both feet" {
  tab = open_tab("/")
  tab.type(slider, "100")
  for (tone, name) in [(0, "Ada"), (5, "Cleo"), (11, "Elsa")] {
    expect stripe_names(tab, tone) == [name, name]
  }
}

test "a stripe shortens a name of over 16 characters, which is in full elsewhere" {
  tab = open_imported(loaves(["Alexandra Bakers,Buns,3,4", "Bartholomew Baker,Buns,1,4"]))
  expect stripe_names(tab, 0) == ["Alexandra Bakers", "Alexandra Bakers"]
  expect stripe_names(tab, 11) == ["Bartholomew Bak…", "Bartholomew Bak…"]
  expect headline(tab)
    == "Alexandra Bakers did better overall, and splitting by loaf never puts Bartholomew Baker ahead."
  expect recorded(tab) == ["1 Alexandra Bakers 75.0%", "2 Bartholomew Baker 25.0%"]
}

test "a reversal that's too slight for a float is still drawn" {
  tab = open_mine()
  add(tab, "Al", "Easy", "999999998", "999999999")
  add(tab, "Bo", "Easy", "999999999", "1000000000")
  expect recorded(tab) == ["1 Bo >99.999999%", "2 Al >99.999999%"]
  expect feet(tab, [0, 11]) == ([0, 11], [0, 11])

  // Now Al leads overall, and so is red.
  add(tab, "Bo", "Hard", "0", "10")
  tab.type(slider, "100")
  expect adjusted(tab) == ["1 Bo >99.999999%", "2 Al >99.999999%"]
  expect feet(tab, [0, 11]) == ([0, 11], [11, 0]) and sparkle_count(tab) == 1
}

test "a bar's shares can be read with the keyboard" {
  tab = open_tab("/")
  tab.press_in("My records", "tab")
  wait(1s)
  expect tab.texts(role(:tooltip)) == ["Buns: 73% of the mix"]
  tab.press("right")
  wait(1s)
  expect tab.texts(role(:tooltip)) == ["Baguette: 13% of the mix"]
}

test "the keyboard reaches every tooltip, even once a subgroup has left the mix" {
  set_time_limit(120s)
  tab = open_example("gardeners")
  for step in ["0", "100"] {
    tab.type(slider, step)
    tab.focus("My records")
    var reached = 0
    while not tab.is_focused(slider) {
      tab.press("tab")
      if tab.count(css("[data-tip]:focus")) == 0 { continue }

      // This goes to the start of the bar, and stops at its end, where the next visit begins.
      for _ in 0..4 { tab.press("left") }
      var tips = Set<Text>()
      for _ in 0..4 {
        tips.add(tab.attribute(css(":focus"), "data-tip") else "")
        tab.press("right")
      }

      reached += tips.size
    }

    expect reached == tab.count(css("[data-tip]"))
  }
}

test "as the operations cross, both stripes reach the cloud, and the sparkle is clear of it" {
  tab = open_example("kidney")
  for step in [45, 46, 47] {
    tab.type(slider, "{step}")
    wait(1s)

    // The stripes are 72 wide, so this is how much of the one behind can be seen.
    keyhole_outside = ends(tab, 0).1 - ends(tab, 11).1
    expect if step < 46 { keyhole_outside > 24.0 } else { keyhole_outside < -24.0 }

    expect sparkle_count(tab) == if step < 46 { 0 } else { 1 }
    if step < 46 { continue }
    sparkle = tab.bounding_box(css(".sparkle"))
    expect tab.bounding_boxes(css(".cloud")).all(cloud => not sparkle.overlaps(cloud))
  }
}

test "no ranking shows a rate as all or nothing when it's neither" {
  tab = open_mine()
  add(tab, "Al", "Easy", "2,999", "3,000")
  add(tab, "Bo", "Easy", "1", "3,000")
  tab.type(slider, "50")

  // Those are the two beside the big rainbow, and the two under the small ones.
  expect tab.texts(css(".percent")).join(" ") == "99.97% 0.03% ".repeat(4).trim()
}

test "on a phone, the longest rate leaves room for its name and its counts" {
  tab = open_mine()
  add(tab, "Alexandra", "Easy", "999,999,999", "1,000,000,000")
  tab.resize(390, 800)
  expect tab.bounding_box(css(".recorded .name")).width > 40.0
  rate = tab.bounding_box(css(".overall .percent"))
  expect not rate.overlaps(tab.bounding_box(css(".overall small")))
}

test "someone with no attempts is unknown, and has no stripe" {
  tab = open_mine()
  add(tab, "Al", "Easy", "0", "0")
  add(tab, "Bo", "Easy", "0", "4")
  tab.type(slider, "100")
  expect adjusted(tab) == ["1 Bo 0.0%", "? Al unknown"]
  expect stripe_count(tab) == 1
}

test "the slider goes back to the start if the same mix becomes impossible" {
  tab = open_mine()
  add(tab, "Al", "Easy", "1", "2")
  tab.type(slider, "100")
  add(tab, "Bo", "Hard", "1", "4")
  expect tab.value(slider) == "0" and adjusted(tab) == ["1 Al 50.0%", "2 Bo 25.0%"]
}
