// What a pair learns from its visits to the lakes.
import ./activity { Loss }
import ./atlas { Lake }
import ./basin { microns_per_mm }
import ./calendar { Hour, hours_per_day }
import ./judgment { Clutch, Optimism, Reason }
import ./news { News }

const letdown_lasts = 180 * hours_per_day

// No letdown makes a pair ignore news of this depth or more.
pub const always_tempting = 800 * microns_per_mm

// How a visit ended.
pub type Outcome = raised(young: Clutch) | lost_nest(Loss) | moved_on(Reason)

// `lesson` is the points by which the visit really changed the pair's optimism.
pub data PastVisit { lake: Lake, left: Hour, outcome: Outcome, lesson: Int }

// A lost nest teaches a pair far more than a brood does.
table full_lesson(outcome: Outcome) -> Int {
  :raised(_)    => 3
  :lost_nest(_) => -15
  :moved_on(_)  => 0
}

pub fn optimism_after(optimism: Optimism, outcome: Outcome) -> Optimism {
  Optimism((optimism + full_lesson(outcome)).clamp(70, 135))
}

// The depth of some water that a pair found too brief, and the hour in which it did.
pub data Letdown { depth: Size, hour: Hour }

// The first hour in which it no longer counts.
pub fn Letdown.wears_off(self) -> Hour { @hour + letdown_lasts }

pub fn Letdown.rules_out(self, item: News, now: Hour) -> Bool {
  now < @wears_off() and item.depth <= @depth and item.depth < always_tempting
}
