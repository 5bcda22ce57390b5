// The keyboard's shortcuts.
import widgets/shortcuts
import ./game
import ./offers
import ./picks
import ./rules/cast { Who }
import ./showing

pub type Action = run | wind_back | take_back | pick(Who) | cancel | help

// afternoon.tests presses every key in this list.
pub fn commands() -> List<shortcuts.Command<Action>> {
  [
    command(:run, "Run or stop the clock", "r"),
    command(:wind_back, "Wind the clock back", "w"),
    command(:take_back, "Take back the last order", "z"),
    command(:cancel, "Drop what's picked", "escape"),
    command(:help, "How to play", "?"),
  ] + Who.all.map(who => command(:pick(who), "Pick {who.full_name()}", "{Int(who) + 1}"))
}

var listener = shortcuts.Listener()

fn command(id: Action, label: Str, keys: shortcuts.Keys) -> shortcuts.Command<Action> {
  shortcuts.Command { id, label, keys }
}

pub fn press(event: KeyEvent) {
  pressed = @listener.press(event, commands()) else return
  match pressed {
    :run => game.toggle_clock()
    :wind_back => game.wind_back()
    :take_back => game.take_back()
    :pick(who) => picks.choose_teacher(who)
    :cancel => offers.follow(:never_mind)
    :help => showing.open(:welcome)
  }
}
