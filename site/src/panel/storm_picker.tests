import test_tabs { css }
import ../player { open_game }

with test_tabs

test "each season adds up its own stars, and none of its storms is locked" {
  set_time_limit(120s)
  tab = open_game()
  tab.store(:local, "progress", `{"attempts":[[101,{"stars":0}],[1,{"stars":3}]]}`)
  tab.click("Storm 1")
  expect tab.texts(css("h3"))
    == ["First season 3 of 300 stars", "Second season: balloons 0 of 150 stars"]

  // There's no storm 0 or 151, so their stars count for neither.
  entries = [(0, 3), (1, 3), (100, 1), (101, 2), (150, 3), (151, 3)].map(
    ((number, stars)) => "[{number},\{\"stars\":{stars}}]"
  )
  tab.store(:local, "progress", `{"attempts":[` + entries.join(",") + "]}")
  expect tab.texts(css("h3 small")) == ["4 of 300 stars", "5 of 150 stars"]
  expect tab.texts(css(".season button:enabled b")) == List.filled_by(150, i => "{i + 1}")
  tab.click("Storm 149, 0 stars")
  expect tab.address() == "/?storm=149"
}

test "only the stars that have been earned are solid" {
  set_time_limit(120s)
  tab = open_game()
  tab.store(:local, "progress", `{"attempts":[[1,{"stars":3}],[2,{"stars":1}]]}`)
  tab.click("Storm 1")
  expect tab.texts(css(".season .stars"))[..3] == ["★★★", "★☆☆", "☆☆☆"]
}
