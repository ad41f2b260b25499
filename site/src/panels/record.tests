import test_tabs { BrowserTab, becomes_true, css, wait }
import ../rules/atlas { Lake }
import ../rules/fixtures { after_rain_on_kumpupintil, colony_of, dried, starved }
import ../tabs { fact, open_world, press_rain_here }

test "an entry adds up its colony" {
  expect Entry.of(colony_of([:raised(9), dried, starved, dried, :in_use]))
    == Entry { lake: "Frome", founded: 0, bet: 60, nests: 5, dried: 2, starved: 1, young: 3 }
}

test "after a short rain, Kumpupintil's row says why 53 nests were lost" {
  world = after_rain_on_kumpupintil(100)
  [colony] = world.shore(:kumpupintil).colonies else panic("there should be one colony")
  entry = Entry.of(colony)
  expect (entry.nests, entry.dried, entry.starved, entry.young) == (64, 47, 6, 44)
  expect colony.nests_raised() == 11
}

fn rows_of(tab: BrowserTab) -> List<List<Text>> {
  tab.texts(css("tbody td")).chunks(7).map(row => row.list())
}

test "a lake that's kept full has a row for each colony, and its card counts the nests of them all"
    with test_tabs {
  set_time_limit(8m)
  tab = open_world()
  press_rain_here(tab, [:woods], times: 3)
  tab.click("Fast")
  for _ in 0..11 {
    wait(3s)
    tab.press("r")
  }

  tab.click("Pause")
  in_use = fact(tab, "Nests in use").replace(" of 52", "").to_int()
  tab.click("The colonies")
  rings = rows_of(tab).filter(row => row[0] == "Woods").map(row => row[3])
  expect not tab.overflows_horizontally(css("dialog div:has(> table)"))
  [newest, "52", "52"] = rings else panic("Woods should have three rows")

  // The second colony's last nests are still in use beside the third's.
  expect (newest.to_int() else 52) < (in_use else 0) <= 52
}

test "the opening storm's colony is announced, recorded and counted" with test_tabs {
  set_time_limit(8m)
  tab = open_world()
  tab.click("Wild storms")
  tab.click("The colonies")
  expect tab.is_visible("No pair has nested yet.")
  tab.click("Close")

  tab.click("Fast")
  expect becomes_true(5s, () => tab.is_visible("The first eggs are laid at Kati Thanda."))
  expect becomes_true(
    20s,
    () => tab.has_text(css(".toasts"), "young stilts have flown from Kati Thanda."),
  )
  tab.click("The colonies")
  [lake, _, _, nests, dried_up, hungry, young] =
    tab.texts(css("tbody td")) else panic("there should be one row")
  expect (lake, nests, dried_up, hungry) == ("Kati Thanda", "96", "0", "0")
  expect tab.texts(css(".raised dd")) == [young] and young.to_int() is some(192..=384)
}

test "the table begins with the newest colony, and can be sorted by its nests" with test_tabs {
  set_time_limit(8m)
  tab = open_world()
  tab.press("p")
  press_rain_here(tab, Lake.all)
  tab.click("Fast")
  wait(24s)
  expect becomes_true(2s, () => tab.texts(css(".date")) == ["11 June, year 1"])
  tab.click("Pause")
  tab.click("The colonies")
  rows = rows_of(tab)
  expect rows.size == 6 and rows[0][..4] == ["Kati Thanda", "3 May, year 1", "98", "86"]
  expect rows.map(row => row[1].replace(", year 1", ""))
    == ["3 May", "10 March", "10 March", "10 March", "9 March", "9 March"]

  tab.click("Nests")
  expect rows_of(tab).map(row => row[3]) == ["4", "6", "7", "38", "86", "96"]
}
