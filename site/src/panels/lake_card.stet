// A close look at one lake, and at the bets that its stilts have made.
import icons { Icon }
import ../game
import ../rules/atlas { Lake }
import ../rules/departures
import ../rules/judgment { Reason }
import ../scene/pan { Pan }
import ../viewpoint
import ./card { Card, Fact }
import ./days
import ./reasons
import ./survey { Survey }

pub view LakeCard(lake: Lake) {
  live survey = Survey.of(game.world, game.forecast, lake)

  <Card title={lake.title}>
    <p class="advice">{@survey.advice()}</p>
    if @survey.days_left > 0 { <Wager survey={@survey}/> }
    <dl>
      <Fact name="Depth" value="{@survey.depth_mm / 10} cm of {lake.brim / 10}"/>
      <Fact name="Shrimp" value="{@survey.shrimp_percent}% of what it could hold"/>
      <Fact name="Pairs on the way" value="{@survey.on_the_way}"/>
      <Fact name="Pairs making up their minds" value="{@survey.judging}"/>
      <Fact name="Nests in use" value="{@survey.nests()} of {lake.room}"/>
      <Fact name="Eggs" value="{@survey.eggs}"/>
      <Fact name="Chicks" value="{@survey.chicks}"/>
    </dl>
    <MovedOn lake={lake}/>
    view buttons() {
      <button class="primary" on.click={game.rain_at(Pan.dry(lake).center)}>
        <Icon name={icons.cloud_rain}/>"Rain here"
      </button>
      <button
        disabled={@survey.on_the_way + @survey.judging + @survey.nests() == 0}
        on.click={viewpoint.follow_a_pair(near: lake)}
      >
        "Follow one pair"
      </button>
    }
  </Card>
}

view MovedOn(lake: Lake) {
  live counts = Reason.all.map(reason => game.world.departures.count(lake, reason))

  <dl class="moved-on">
    <Fact
      name="Moved on in the last {days.in_words(departures.days_counted)}"
      value="{@counts.sum()}"
    />
    for reason in Reason.all {
      <Fact name="because {reasons.for_moving_on(reason)}" value="{@counts[Int(reason)]}"/>
    }
  </dl>
}

// The chart is two units wide for each day, and longer guesses pile up at its right.
const most_days = 130

fn x_of(day: Int) -> Int { 2 * min(day, most_days) }

// Sets what the pairs expect, and what their chicks need, against what the water will really do.
view Wager(survey: Survey) {
  <svg
    viewBox="-1 0 266 128"
    role="img"
    aria-label="The pairs' guesses and their chicks' needs, against the water's life"
  >
    <rect class="lifetime" x="0" y="16" width={x_of(survey.days_left)} height="96"/>
    <text y="10" class="truth">"Without rain, it lasts {days.in_words(survey.days_left)}"</text>
    <rect class="water" x="0" y="16" width={x_of(survey.days_left)} height="5"/>
    <text x="4" y="36">"How long each pair thinks it will last"</text>
    for day, height in columns(survey.guesses) key day {
      <rect class="guess" x={x_of(day)} y={66 - height} width="1.6" height={height}/>
    }
    <text x="4" y="82">"When each nest's chicks can fly"</text>
    for day, height in columns(survey.in_time) key day {
      <rect class="need" x={x_of(day)} y={112 - height} width="1.6" height={height}/>
    }
    for day, height in columns(survey.too_late) key day {
      <rect class="need late" x={x_of(day)} y={112 - height} width="1.6" height={height}/>
    }
    <path d="M0 66.5H262M0 112.5H262"/>
    <text y="125" class="axis">"now"</text>
    for day in [50, 100] {
      <text x={x_of(day)} y="125" class="axis" text-anchor="middle">{days.in_words(day)}</text>
    }
  </svg>
}

// The height of a column for each day that's in the list, which grows with the day's count.
fn columns(marked_days: [Int]) -> Map<Int, Int> {
  var heights = Map<Int, Int>()
  for day in marked_days {
    edit height = heights.get_or_insert(min(day, most_days), 2)
    height = min(height + 2, 25)
  }

  heights
}

expect columns([7, 9, 7, 500]) == Map.of([(7, 6), (9, 4), (130, 4)], column => column)
