import ./game { among_balloons, first_storm }

fn said(played: [Text], typed: Str) -> Text { on_typing(first_storm(played), typed).text }

expect said([], "ST") == "ST can lead to any of the five rods."
expect said([], "STO") == "STO can lead to the Windmill, Steeple or Castle."
expect said(["STORM"], "STOR") == "STOR can lead to the Castle."
expect said([], "ZIG") == "No word from ZIG reaches a rod that you need."
expect said([], "STOX") == "No word in the list begins with STOX."
expect said([], "STAR") == "STAR ends on no rod. STAR can lead to the Lighthouse."
expect said(["STORM"], "STORY") == "STORY ends on no rod. It would cost 1 charge."
expect said(["STORM"], "STORK") == "STORK reaches the Castle for 1 charge. Press Enter."
expect said(["STORM"], "STORM") == "STORM is already in the bolt."

expect said(["STARE"], "START")
  == "START replaces STARE on the Lighthouse: 5 back, 5 to pay. Press Enter."

expect said(["BREEZE", "CLOUDY", "FLASH"], "RAIN") == "RAIN needs 4 charge, and you have 2."
expect said(["BREEZE", "CLOUDY", "STORM"], "STICKY") == "STICKY needs 4 charge, and you have 2."

// These leave 4. SHACK costs 4 and reaches the Castle, and SHRIEK costs 5 and reaches the Mast.
const four_left: List<Text> = ["STARE", "STOW", "STORM", "BREEZE"]

expect said(four_left, "SH") == "SH can lead to the Castle."
expect said(four_left, "SHRIE") == "SHRIE leads to a rod, but not for the 4 charge that you have."

// STICKY would reach the Mast, for 1 more than is left.
const three_left: List<Text> = four_left + ["STORK"]

expect said(three_left, "STIC") == "STIC leads to a rod, but not for the 3 charge that you have."
expect said(three_left, "STICK") == "STICK ends on no rod. It would cost 3 charge."
expect said(three_left, "STOR") == "No word from STOR reaches a rod that you need."

test "blocked letters that begin a word are named up to the balloon, before and after Enter" {
  (typed, hit) = each(("STO", "STO"), ("STOR", "STO"), ("STORM", "STO"), ("CLOUD", "C"))
  told = Advice { text: "{hit} hits a balloon.", tone: :bad }
  expect on_typing(among_balloons([]), typed) == told
  expect on_refused(among_balloons([]), typed) == told
}

test "blocked letters that begin no word get the usual messages" {
  game = among_balloons([])
  expect on_typing(game, "STOZ").text == "No word in the list begins with STOZ."
  expect on_refused(game, "STOZ").text == "STOZ isn't in the list, whose words have 4 to 6 letters."
}

// Only STOW leads from ST to the Windmill, and only KARMA from KA to any rod.
test "a blocked word leads to no rod" {
  game = among_balloons([])
  expect on_typing(game, "ST").text == "ST can lead to the Lighthouse, Steeple, Castle or Mast."
  expect on_typing(game, "KA").text == "No word from KA reaches a rod that you need."
}
