// The pairs that the viewer has sent to a lake and may want to find again. No bird sees this.
import ./atlas { Lake }
import ./pair { Pair }

pub data Sending { id: Int, lake: Lake }

// `sendings` has the last lake that each pair was sent to, with the pair that was sent last first.
pub type Round { pub readonly sendings: List<Sending> = [] }
  // No pair is in it twice.
  claim every later in 0..@sendings.size {
    every earlier in 0..later { @sendings[earlier].id != @sendings[later].id }
  }

pub fn Round.new() -> Round { Round {} }

// Call this as a pair is about to be sent to a lake, or with none to have that choice taken back.
pub fn Round.note_choice(edit self, pair: Pair, choice: Lake?) {
  spec others = (old @sendings).filter(sending => sending.id != pair.id)
  claim @sendings == match choice {
    some(lake) if pair.activity.place() != :lake(lake) => [Sending { id: pair.id, lake }] + others
    none if pair.sent_to is not none => others
    else => old @sendings
  }

  has_effect = if choice is some(lake) {
    pair.can_be_sent_to(lake)
  } else {
    pair.sent_to is not none
  }

  if not has_effect { return }
  @sendings.retain(sending => sending.id != pair.id)
  if choice is some(lake) { @sendings.insert(0, Sending { id: pair.id, lake }) }
}

// Call this after each of the world's hours. A pair stays while it's alive, and either a choice
// stands or it's at its lake or bound for it.
pub fn Round.drop_finished(edit self, pairs: [Pair]) {
  @sendings.retain(sending => pairs.any(pair => {
    pair.id == sending.id
      and (pair.sent_to is not none or pair.activity.place() == :lake(sending.lake))
  }))
}

// The id of the pair to go to from the one that's being followed.
pub fn Round.next_after(self, followed: Int?) -> Int? {
  claim (result is none) == @sendings.is_empty()
  claim every at, sending in @sendings {
    sending.id != followed
      or result == @sendings[if at + 1 < @sendings.size { at + 1 } else { 0 }].id
  }

  claim @sendings.any(sending => sending.id == followed) or result == @sendings.first()?.id

  at = @sendings.find_where(sending => sending.id == followed) else return @sendings.first()?.id
  @sendings[(at + 1) % @sendings.size].id
}
