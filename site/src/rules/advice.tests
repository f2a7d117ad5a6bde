import ./season { storm_numbered }

fn said(played: [Text], typed: Str) -> Text {
  on_typing(Game.after(storm_numbered(1), played), typed).text
}

expect said([], "ST") == "ST can lead to any of the five rods."
expect said([], "STO") == "STO can lead to the Windmill, Steeple or Castle."
expect said(["STORM"], "STOR") == "STOR can lead to the Castle."
expect said([], "ZIG") == "No word from ZIG reaches a rod that you need."
expect said([], "STOX") == "No word in the list begins with STOX."
expect said([], "STAR") == "STAR ends on no rod. STAR can lead to the Lighthouse."
expect said(["STORM"], "STORY") == "STORY ends on no rod. It would cost 1 charge."
expect said(["STORM"], "STORK") == "STORK reaches the Castle for 1 charge. Press Enter."
expect said(["STORM"], "STORM") == "STORM is already in the bolt."
expect said(["STARE"], "START") == "START ends on the Lighthouse, as STARE does already."
expect said(["BREEZE", "CLOUDY", "FLASH"], "RAIN") == "RAIN needs 4 charge, and you have 2."
expect said(["BREEZE", "CLOUDY", "STORM"], "STICKY") == "STICKY needs 4 charge, and you have 2."
