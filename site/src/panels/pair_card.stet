// A close look at one pair, with the account of its fat.
import widgets/menus { Menu, RadioItem }
import ../game
import ../rules/atlas { Lake }
import ../rules/calendar
import ../rules/fat
import ../rules/pair { Pair }
import ../viewpoint
import ./card { Card, Fact }
import ./diary

pub view PairCard(id: Int) {
  live followed = game.world.flock.pairs.first_where(pair => pair.id == id)

  if @followed is some(pair) {
    <Spotlight id={id}/>
    <Card title={diary.title(pair)}>
      <p class="situation">
        {diary.entry(pair, game.world.now, nest => game.forecast.ending_of(nest))}
      </p>
      if diary.news_ignored(pair, game.world.now) is some(words) { <p class="ignoring">{words}</p> }
      <FatGauge pair={pair}/>
      <dl>
        <Fact name="Fat eaten in their lives" value={grams(pair.reserve.eaten)}/>
        <Fact name="Spent on flights" value={grams(pair.reserve.on_flights)}/>
        <Fact name="Spent on eggs" value={grams(pair.reserve.on_eggs)}/>
        <Fact name="Spent on living" value={grams(pair.reserve.on_living)}/>
        <Fact name="Left" value={grams(pair.reserve.left)}/>
      </dl>
      <p class="note">
        "They come from {pair.home.title}, and expect {pair.optimism}% of the days that a falling waterline suggests."
      </p>
      if not pair.past_visits.is_empty() { <PastVisits pair={pair}/> }
      view buttons() {
        if pair.sent_to is some(lake) { <Orders pair={pair} lake={lake}/> }
        <SendMenu key={id} pair={pair}/>
        <button on.click={viewpoint.follow_a_pair()}>"Follow another"</button>
      }
    </Card>
  } else {
    <Card title="A pair that has died">
      <p>"They've come to the end of their days, by the sea."</p>
    </Card>
  }
}

const lakes_by_name = Lake.all.sorted_by(lake => lake.title)

view SendMenu(pair: Pair) {
  <Menu id="send" class="primary" popup_label="Lakes">
    view label() { "Send to a lake" }
    for lake in lakes_by_name.filter(lake => pair.can_be_sent_to(lake)) {
      <RadioItem checked={pair.sent_to == lake} on.click={game.send_pair(pair.id, lake)}>
        {lake.title}
      </RadioItem>
    }
  </Menu>
}

view Orders(pair: Pair, lake: Lake) {
  <div class="orders">
    <p>{diary.orders(pair, lake, game.world.now, game.world.wetland(lake).news)}</p>
    <button
      class="small"
      on.click={
        game.send_pair(pair.id, none)
        Window.focus("send")
      }
    >
      "Take back"
    </button>
  </div>
}

view PastVisits(pair: Pair) {
  <div>
    <h3>"Their last visits"</h3>
    <ol class="visits">
      for visit in pair.past_visits key visit.left {
        <li>
          <p class="where">{visit.lake.title}<small>"left {calendar.date(visit.left)}"</small></p>
          <p class="note">{diary.recollection(visit)}</p>
        </li>
      }
    </ol>
  </div>
}

fn grams(milligrams: Int) -> Text { "{(F64(milligrams) / 1000.0).to_fixed(1)} g" }

view FatGauge(pair: Pair) {
  live fare = if pair.activity.place() is :lake(lake) { fat.fare_to_sea(lake) } else { 0 }

  <div>
    <div class="gauge">
      <div class="fat" style.width="{100 * pair.reserve.left / fat.most_fat}%"></div>
      <div class="fare" style.width="{100 * @fare / fat.most_fat}%"></div>
    </div>
    <p class="note">
      if @fare > 0 {
        "{grams(@fare)} of their fat is kept for reaching the sea."
      } else {
        "Their fat, of the 160 g that they can carry."
      }
    </p>
  </div>
}

view Spotlight(id: Int) {
  if game.troupe.couples.get(id) is some(couple) {
    at = viewpoint.camera.to_window(couple.birds[0].at)
    <div class="spotlight" style.left="{at.x.round_to(1)}px" style.top="{at.y.round_to(1)}px"></div>
  }
}
