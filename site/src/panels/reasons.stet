// The reasons for leaving a lake, in words that can follow "because".
import ../rules/activity { Loss }
import ../rules/judgment { Reason }

pub table for_loss(loss: Loss) -> Str {
  :lake_dried      => "the lake dried"
  :shrimp_gave_out => "the shrimp gave out"
}

pub table for_moving_on(reason: Reason) -> Str {
  :water_too_brief => "the water looked too brief"
  :crowded         => "the shore was crowded"
  :food_scarce     => "there were too few shrimp"
}
