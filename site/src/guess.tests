import test_tabs { BrowserTab }
import ./app { recorded }
import ./import_choices { open_with, preview, roles, set_roles }

const failed_loaves = "Baker,Loaf,Failed?\nAl,Buns,yes\nAl,Rye,yes\nBo,Buns,no\nBo,Rye,no"

fn expect_nothing_is_imported(tab: BrowserTab) {
  tab.click("Look for a reversal")
  expect preview(tab)[0].starts_with("Choose a role") and recorded(tab).is_empty()
}

test "an outcome that's headed by a word for failures starts unset" with test_tabs {
  tab = open_with(failed_loaves.replace("Failed?", each("Failed?", "Failed.", "has_failed")))
  expect roles(tab) == "competitor,group,"
  expect_nothing_is_imported(tab)
}

test "one that's headed “Passed?” doesn't" with test_tabs {
  expect roles(open_with(failed_loaves.replace("Failed?", "Passed?"))) == "competitor,group,outcome"
}

test "counts that end in a word for failures start unset" with test_tabs {
  heading = each("num_failures", "#Wrong")
  tab = open_with("Baker,Loaf,num_successes,{heading}\nAl,Buns,5,5\nBo,Buns,2,8")
  expect roles(tab) == "competitor,group,,"
  set_roles(tab, ["num_successes: Successes", "{heading}: Failures"])
  expect preview(tab)[1..] == ["Al 5 of 10 (50.0%)", "Bo 2 of 10 (20.0%)"]
}

const one_each: List<Text> = ["Al 1 of 1 (100.0%)", "Bo 0 of 1 (0.0%)"]

test "1s and 0s that could be counts start unset, though a row's are blank" with test_tabs {
  tab = open_with("Baker,Loaf,Good,Baked\nAl,Buns,1,1\nAl,Rye,0,0\nBo,Buns,0,1\nBo,Rye,,")
  expect roles(tab) == "competitor,group,,"
  set_roles(tab, ["Good: Successes", "Baked: Attempts"])
  expect preview(tab)[0] == "2 rows counted, 2 with no attempts, and 0 left out."
  expect preview(tab)[1..] == one_each
}

test "1s, 0s and blanks after a label are still an outcome" with test_tabs {
  tab = open_with("Baker,Loaf,Passed\nAl,Buns,1\nAl,Buns,\nBo,Buns,0")
  expect roles(tab) == "competitor,group,outcome" and preview(tab)[1..] == one_each
}
