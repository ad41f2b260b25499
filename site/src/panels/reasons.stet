// The reasons for leaving a lake, in words that can follow "because".
import ../rules/activity { Loss }

pub table for_loss(loss: Loss) -> Str {
  :lake_dried      => "the lake dried"
  :shrimp_gave_out => "the shrimp gave out"
}
