import test_tabs { becomes_true, css }
import ../rules/colony { Fate, Scrape }
import ../tabs { open_world }

fn colony_of(fates: [Fate]) -> Colony {
  scrapes = fates.map(fate => Scrape { laid: 0, eggs: 3, estimate: 1440, fate })
  Colony { lake: :frome, number: 0, founded: 0, scrapes }
}

test "a bulletin says how a colony ended" {
  expect bulletin(colony_of([:raised(9), :in_use])) == "The first eggs are laid at Frome."
  expect bulletin(colony_of([:abandoned(9)])) == "Frome has failed. 1 pair had to walk away."
  expect bulletin(colony_of([:raised(9), :raised(9)])) == "6 young stilts have flown from Frome."
  expect bulletin(colony_of([:raised(9), :abandoned(9), :abandoned(9)]))
    == "3 young have flown from Frome, but 2 pairs had to walk away."
}

test "an entry adds up its colony" {
  expect Entry.of(colony_of([:raised(9), :abandoned(9), :abandoned(9), :in_use]))
    == Entry { lake: "Frome", founded: 0, bet: 60, nests: 4, given_up: 2, young: 3 }
}

test "the opening storm's colony is announced, recorded and counted" with test_tabs {
  set_time_limit(8m)
  tab = open_world()
  tab.click("Wild storms")
  tab.click("The colonies")
  expect tab.is_visible("No pair has nested yet.")
  tab.click("Close")

  tab.click("Fast")
  expect becomes_true(5s, () => tab.is_visible("The first eggs are laid at Kati Thanda."))
  expect becomes_true(
    20s,
    () => tab.has_text(css(".toasts"), "young stilts have flown from Kati Thanda."),
  )
  tab.click("The colonies")
  [lake, _, _, nests, given_up, young] =
    tab.texts(css("tbody td")) else panic("there should be one row")
  expect (lake, nests, given_up) == ("Kati Thanda", "96", "0")
  expect tab.texts(css(".raised dd")) == [young] and young.to_int() is some(192..=384)
}
