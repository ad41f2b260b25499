// How bold the flock is today, and a chart of how it came to be.
import widgets/dialog { Dialog }
import ../game
import ../rules/calendar { Hour, hours_per_year }
import ../rules/census { Census, Temperament }

pub view FlockSheet(on.close) {
  live today = Census.of(game.world.flock.pairs, game.world.now)
  live chart = Chart.of(game.world.almanac.months, @today)

  <Dialog class="flock" aria-label="The flock" on.close={on.close()}>
    <h2 tabindex="-1" autofocus>"The flock"</h2>
    <p class="today">{in_words(@today)}</p>
    <svg
      viewBox="0 0 340 228"
      role="img"
      aria-label="The wary, steady and bold pairs, and their average optimism, month by month"
    >
      <Axes chart={@chart}/>
      for kind in Temperament.all {
        <text class={kind.name} x={left + 40 + 48 * Int(kind)} y="10">{kind.name}</text>
        <Line points={@chart.pairs_line(kind)} class={kind.name}/>
      }
      <text class="average" x={left} y="143">"Average optimism"</text>
      <Line points={@chart.optimism_line()} class="average"/>
    </svg>
    <footer><button on.click={on.close()}>"Close"</button></footer>
  </Dialog>
}

fn in_words(today: Census) -> Text {
  counts = "{today.wary} wary, {today.steady} steady and {today.bold} bold pairs"
  "Today there are {counts}, with an average optimism of {today.average_optimism().to_fixed(0)}%."
}

view Axes(chart: Chart) {
  <text x={left} y="10">"Pairs:"</text>
  for pairs in [0, chart.most_pairs / 2, chart.most_pairs] {
    <Level y={chart.y_of_pairs(pairs)} label="{pairs}"/>
  }
  for optimism in [70, 100, 135] {
    <Level y={y_of_optimism(F64(optimism))} label="{optimism}%"/>
  }
  for hour in chart.years() {
    x = chart.x_of(hour)
    <line x1={x} x2={x} y1="210" y2="214"/>
    <text class="year" x={x} y="225" text-anchor="middle">"year {calendar.year_of(hour)}"</text>
  }
}

view Level(y: F64, label: Str) {
  <line x1={left} x2={right} y1={y} y2={y}/>
  <text x={left - 4} y={y + 3.5} text-anchor="end">{label}</text>
}

// The dot is today.
view Line(points: [Point], ...g) {
  <g ...>
    <polyline
      points={points.map(point => "{point.x.to_fixed(1)},{point.y.to_fixed(1)}").join(" ")}
    />
    if points.last() is some(last) { <circle cx={last.x} cy={last.y} r="2.5"/> }
  </g>
}

const left = 32
const right = 320

data Point { x: F64, y: F64 }

// It's at least a year wide, from the hour `first` to `last`, and `most_pairs` is at its top.
data Chart { censuses: List<Census>, first: Hour, last: Hour, most_pairs: Int }

fn Chart.of(months: [Census], today: Census) -> Chart {
  censuses = months.filter(month => month.hour < today.hour) + [today]
  first = censuses[0].hour
  most = censuses.flat_map(one => [one.wary, one.steady, one.bold]).max() else 0
  Chart {
    censuses,
    first,
    last: max(today.hour, first + hours_per_year),
    most_pairs: most.ceil_div(100) * 100,
  }
}

fn Chart.x_of(self, hour: Hour) -> F64 {
  left + (right - left) * F64(hour - @first) / F64(@last - @first)
}

fn Chart.y_of_pairs(self, pairs: Int) -> F64 { 120.0 - 100.0 * F64(pairs) / F64(@most_pairs) }

fn y_of_optimism(percent: F64) -> F64 { 210.0 - 58.5 * (percent - 70.0) / 65.0 }

fn Chart.pairs_line(self, kind: Temperament) -> List<Point> {
  @censuses.map(one => Point { x: @x_of(one.hour), y: @y_of_pairs(one.count(kind)) })
}

fn Chart.optimism_line(self) -> List<Point> {
  @censuses.map(one => Point { x: @x_of(one.hour), y: y_of_optimism(one.average_optimism()) })
}

// The first hours of the years that are named. There's room for six.
fn Chart.years(self) -> List<Hour> {
  step = (@last - @first).ceil_div(5 * hours_per_year) * hours_per_year
  var hours = List<Hour>()
  for count in @first.ceil_div(step)..=@last / step { hours.push(count * step) }
  hours
}
