// The toolbar, and the keys that do what its buttons do.
import icons { Icon }
import widgets/shortcuts { Command }
import ../game { Pace }
import ../viewpoint

pub type Order =
  | pause_or_play
  | pace(Pace)
  | wild_storms
  | rain
  | step(east: Int, south: Int)
  | zoom_in
  | zoom_out
  | whole_map
  | follow
  | follow_sent
  | open(Sheet)

pub type Sheet = record | flock | guide

pub var open_sheet: Sheet? = none

// Most keyboards need Shift for +, and unlike the other signs it then counts as a different key.
const shifted_plus = "shift+plus"

pub const commands: List<Command<Order>> = [
  Command { id: :pause_or_play, label: "Pause or play", keys: "p" },
  Command { id: :pace(:slow), label: "Slow", keys: "1" },
  Command { id: :pace(:usual), label: "A day each second", keys: "2" },
  Command { id: :pace(:fast), label: "Fast", keys: "3" },
  Command { id: :wild_storms, label: "Wild storms on or off", keys: "w" },
  Command { id: :rain, label: "Rain in the middle of the view", keys: "r" },
  Command { id: :step(-1, 0), label: "Look west", keys: "left" },
  Command { id: :step(1, 0), label: "Look east", keys: "right" },
  Command { id: :step(0, -1), label: "Look north", keys: "up" },
  Command { id: :step(0, 1), label: "Look south", keys: "down" },
  Command { id: :zoom_in, label: "Zoom in", keys: "plus" },
  Command { id: :zoom_in, label: "Zoom in", keys: shifted_plus },
  Command { id: :zoom_out, label: "Zoom out", keys: "-" },
  Command { id: :whole_map, label: "Show the whole map", keys: "0" },
  Command { id: :follow, label: "Follow a pair", keys: "f" },
  Command { id: :follow_sent, label: "Follow a sent pair", keys: "s" },
  Command { id: :open(:record), label: "The colonies", keys: "c" },
  Command { id: :open(:flock), label: "The flock", keys: "b" },
  Command { id: :open(:guide), label: "Field guide", keys: "?" },
]

pub const listed_commands = commands.filter(command => command.keys != shifted_plus)

pub fn obey(order: Order) {
  match order {
    :pause_or_play => game.set_pace(if game.pace == :paused { :usual } else { :paused })
    :pace(pace) => game.set_pace(pace)
    :wild_storms => game.toggle_wild_storms()
    :rain => game.rain_at(viewpoint.camera.center)
    :step(east, south) => viewpoint.step(F32(east), F32(south))
    :zoom_in => viewpoint.zoom_by(1.7)
    :zoom_out => viewpoint.zoom_by(1 / 1.7)
    :whole_map => viewpoint.show_whole_map()
    :follow => viewpoint.follow_a_pair()
    :follow_sent => viewpoint.follow_a_sent_pair()
    :open(sheet) => @open_sheet = sheet
  }
}

pub fn close_sheet() { @open_sheet = none }

table icon_of(pace: Pace) -> icons.Drawing {
  :paused => icons.pause
  :slow   => icons.snail
  :usual  => icons.play
  :fast   => icons.fast_forward
}

pub view Controls() {
  live is_wild = game.weather.is_wild
  live has_sent_pairs = not game.sent_pairs.sendings.is_empty()

  <nav class="toolbar" class.longer={@has_sent_pairs} aria-label="Controls">
    for pace in Pace.all {
      <Tool
        label={pace.label}
        icon={icon_of(pace)}
        order={:pace(pace)}
        aria-pressed={game.pace == pace}
      />
    }
    <hr/>
    <Tool
      label="Wild storms"
      icon={icons.cloud_lightning}
      order={:wild_storms}
      aria-pressed={@is_wild}
    />
    <hr/>
    <Tool label="Zoom in" icon={icons.zoom_in} order={:zoom_in} class="wide-only"/>
    <Tool label="Zoom out" icon={icons.zoom_out} order={:zoom_out} class="wide-only"/>
    <Tool label="Whole map" icon={icons.map} order={:whole_map}/>
    <Tool label="Follow a pair" icon={icons.binoculars} order={:follow}/>
    if @has_sent_pairs {
      <Tool label="Follow a sent pair" icon={icons.send} order={:follow_sent}/>
    }
    <hr/>
    <Tool label="The colonies" icon={icons.notebook_text} order={:open(:record)}/>
    <Tool label="The flock" icon={icons.chart_line} order={:open(:flock)}/>
    <Tool label="Field guide" icon={icons.circle_question_mark} order={:open(:guide)}/>
  </nav>
}

view Tool(label: Str, icon: icons.Drawing, order: Order, ...button) {
  <button class="ghost icon" aria-label={label} data-tip={label} on.click={obey(order)} ...>
    <Icon name={icon}/>
  </button>
}

pub view Hint() {
  if not game.has_made_rain and viewpoint.subject is none {
    <p class="hint">
      "Press and drag to make rain."<br/>"Hold a storm over a white pan to fill it."
    </p>
  }
}
