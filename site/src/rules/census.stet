// How bold the flock is, and how bold it has been. This is for the viewer, and no bird sees it.
import ./calendar { Hour, hours_per_month }
import ./judgment { Optimism }
import ./pair { Pair }

pub type Temperament = wary | steady | bold

pub table temperament(optimism: Optimism) -> Temperament {
  70..=89  => :wary
  90..=112 => :steady
  else     => :bold
}

// `total_optimism` is that of all the pairs, added up.
pub data Census { hour: Hour, wary: Size, steady: Size, bold: Size, total_optimism: Int }

pub fn Census.of(pairs: [Pair], hour: Hour) -> Census {
  claim result.is_true_of(pairs) and result.hour == hour

  // Each pair is counted once.
  claim result.wary + result.steady + result.bold == pairs.size

  Census {
    hour,
    wary: pairs.count(pair => temperament(pair.optimism) is :wary),
    steady: pairs.count(pair => temperament(pair.optimism) is :steady),
    bold: pairs.count(pair => temperament(pair.optimism) is :bold),
    total_optimism: pairs.sum(pair => pair.optimism),
  }
}

pub spec fn Census.is_true_of(self, pairs: [Pair]) -> Bool {
  @wary == pairs.count(pair => pair.optimism < 90)
    and @steady == pairs.count(pair => 90 <= pair.optimism <= 112)
    and @bold == pairs.count(pair => pair.optimism > 112)
    and @total_optimism == pairs.sum(pair => pair.optimism)
}

pub fn Census.count(self, kind: Temperament) -> Size {
  match kind {
    :wary => @wary
    :steady => @steady
    :bold => @bold
  }
}

pub fn Census.average_optimism(self) -> F64 { F64(@total_optimism) / F64(@wary + @steady + @bold) }

const months_kept = 240

// `months` has the census at the start of each of the last 240 months, oldest first.
pub type Almanac { pub readonly months: List<Census> }

pub fn Almanac.new(founders: [Pair]) -> Almanac { Almanac { months: [Census.of(founders, 0)] } }

pub spec fn Almanac.is_up_to_date(self, now: Hour) -> Bool {
  begun = now / (30 * 24) + 1
  now >= 0
    and @months.size == min(begun, 240)
    and every at, month in @months { month.hour == (begun - @months.size + at) * 30 * 24 }
}

// `pairs` are as this hour has left them.
pub fn Almanac.pass_hour(edit self, now: Hour, pairs: [Pair]) {
  proved require @is_up_to_date(now - 1)
  claim @is_up_to_date(now)
  claim is_kept_truly(old self, self, now, pairs)

  if now % hours_per_month != 0 { return }
  if @months.size == months_kept { _ = @months.remove(0) }
  @months.push(Census.of(pairs, now))
}

// Each month's figures are those of the real flock in its first hour, and are never changed.
pub spec fn is_kept_truly(before: Almanac, after: Almanac, now: Hour, pairs: [Pair]) -> Bool {
  every month in after.months {
    if month.hour == now { month.is_true_of(pairs) } else { before.months.has(month) }
  }
}

expect [89, 90, 112, 113].map(optimism => temperament(Optimism(optimism)))
  == [:wary, :steady, :steady, :bold]

test "an almanac has the start of each month, and the 241st takes the place of the first" {
  pairs = [Pair.on_coast(0, :coorong, 100, 0)]
  var almanac = Almanac(pairs)
  for now in 1..240 * 720 { almanac.pass_hour(now, pairs) }
  expect almanac.months.map(month => month.hour) == List.filled_by(240, month => month * 720)
  almanac.pass_hour(240 * 720, pairs)
  expect almanac.months.map(month => month.hour) == List.filled_by(240, month => (month + 1) * 720)
}
