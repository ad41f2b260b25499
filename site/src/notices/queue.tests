// One of the crier's looks, which are half a second apart.
data Look { fresh: Int = 0, kept: Kept = 0 }

// Each notice, with the number of the look that shows it. A bulletin's words are its own number.
fn notices_for(looks: [Look]) -> List<(Int, Text)> {
  var queue = NoticeQueue(), notices = List<(Int, Text)>(), number = 0
  for at, look in looks.list() + List.filled(20, Look {}) {
    for _ in 0..look.fresh {
      queue.add(Bulletin { full: "{number}!", brief: "{number}" }, at * 500)
      number += 1
    }

    while queue.next(at * 500, look.kept) is some(words) { notices.push((at, words)) }
  }

  notices
}

test "nine bulletins that come at once each have a notice, and with ten, two share one" {
  expect notices_for([Look { fresh: 4 }]) == [(0, "0!"), (0, "1!"), (0, "2!"), (7, "3!")]
  (fresh, last) = each((9, "8!"), (10, "8 9"))
  expect notices_for([Look { fresh }]).map(notice => notice.1).join(",")
    == "0!,1!,2!,3!,4!,5!,6!,7!,{last}"
}

type Few = Int where 0 <= it <= 20

test "however they come, each bulletin is told once within nine seconds, and stays for three" (
  bursts: List<(Few, Few, Kept)>,
) {
  looks = bursts.flat_map(
    ((fresh, lull, kept)) => [Look { fresh, kept }].list() + List.filled(lull, Look { kept })
  )

  var came = List<Int>(), told = 0
  for at, look in looks { came.grow_by(look.fresh, at) }
  notices = notices_for(looks)
  for rank, (at, words) in notices {
    // With this many kept, it replaces this one or an older one.
    replaced = rank - 3 + (looks.get(at)?.kept else 0)
    expect replaced < 0 or at - notices[replaced].0 > 6
    for word in words.replace("!", "").words() {
      expect word == "{told}" and 0 <= at - came[told] < 18
      told += 1
    }
  }

  expect told == came.size
}
