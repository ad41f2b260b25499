// What a pair learns from its visits to the lakes.
import ./activity { Loss }
import ./judgment { Clutch, Optimism, Reason }

// How a visit ended.
pub type Outcome = raised(young: Clutch) | lost_nest(Loss) | moved_on(Reason)

// A lost nest teaches a pair far more than a brood does.
table lesson(outcome: Outcome) -> Int {
  :raised(_)    => 3
  :lost_nest(_) => -15
  :moved_on(_)  => 0
}

pub fn optimism_after(optimism: Optimism, outcome: Outcome) -> Optimism {
  Optimism((optimism + lesson(outcome)).clamp(70, 135))
}
