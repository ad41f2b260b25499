import ./activity { Flight }
import ./fixtures { a_pair, rain, sent }
import ./world { World }

fn ids(round: Round) -> List<Int> { round.sendings.map(sending => sending.id) }

fn round_of(sent_in_turn: [Size]) -> Round {
  var round = Round()
  for id in sent_in_turn { round.note_choice(a_pair(id: id), :woods) }

  round
}

test "the round goes from the pair that was sent last to the one before, and so round" {
  round = round_of([4, 5, 6, 4])
  expect [none, some(9), some(4), some(6), some(5)].map(id => round.next_after(id) else -1)
    == [4, 4, 6, 5, 4]
  expect round_of([4]).next_after(4) == 4 and Round().next_after(none) is none
}

test "a pair that dies leaves the round" {
  var round = round_of([4, 5])
  round.drop_finished([sent(a_pair(id: 4), :woods)])
  expect ids(round) == [4]
}

test "a pair that's bound for its lake leaves the round if a further choice is taken back" {
  var round = round_of([4, 5])
  flight = Flight { from: :coast(:coorong), to: :lake(:woods), left: 0, errand: :chasing_rain }
  on_its_way = a_pair(id: 4, activity: :flying(flight))

  // Neither of these changes the pair.
  round.note_choice(on_its_way, :woods)
  round.note_choice(on_its_way, none)
  expect ids(round) == [5, 4]

  round.note_choice(on_its_way, :frome)
  expect ids(round) == [4, 5]
  round.note_choice(sent(on_its_way, :frome), none)
  expect ids(round) == [5]
}

type Choice = frome | kati_thanda | take_back
data Turn { id: Int where 0 <= it < 3, choice: Choice, hours: u8 }

// The model goes by takeoffs, and not by where a pair is.
test "a pair is in the round until it leaves its lake with no new choice, or that's taken back" (
  turns: [Turn; 8],
) {
  set_time_limit(2m)
  var world = World(2), round = Round(), model = List<Sending>()
  for lake in [Lake.frome, Lake.kati_thanda] { rain(edit world, lake, 40) }
  for turn in turns {
    (pair, choice) = (copy world.flock.pairs[turn.id], Lake.from_name(turn.choice.name))

    // The card offers neither of these.
    if choice is none and pair.sent_to is none { continue }
    if choice is some(lake) and pair.activity.place() == :lake(lake) { continue }
    round.note_choice(pair, choice)
    world.send_pair(pair.id, choice)
    model.retain(sending => sending.id != pair.id)
    if choice is some(lake) { model.insert(0, Sending { id: pair.id, lake }) }

    for _ in 0..2 * Int(turn.hours) {
      world.pass_hour([])
      round.drop_finished(world.flock.pairs)
      model.retain(sending => {
        sent_pair = world.flock.pairs[sending.id]
        flight = sent_pair.activity.flight() else return true
        (flight.from, flight.left) != (:lake(sending.lake), world.now)
          or sent_pair.sent_to is not none
      })

      expect round.sendings == model
    }
  }
}
