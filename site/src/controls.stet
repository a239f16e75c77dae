// The buttons under the sculpture.
import icons { Icon }
import widgets/shortcuts { Command, KeyCaps, Keys }
import ./library_view { TrackButtons, Tracks }
import ./play
import ./sound

type Action = pump | pluck | send

const commands: List<Command<Action>> = [
  Command { id: Action.pump, label: "Pump", keys: "a" },
  Command { id: Action.pluck, label: "Pluck", keys: "s" },
  Command { id: Action.send, label: "Send a marble", keys: "d" },
]

var listener = shortcuts.Listener()

fn can_run(action: Action) -> Bool {
  if action == :send { play.can_send } else { play.procession is not none }
}

fn run(action: Action) {
  match action {
    :pump => play.pump()
    :pluck => play.pluck()
    :send => play.send()
  }
}

pub fn hear_key(event: KeyEvent) {
  if not event.repeat and @listener.press(event, commands) is some(action) { run(action) }
}

pub view Controls() {
  <div class="controls">
    <div class="row" role="group" aria-label="Hands on">
      for command in commands key command.id {
        <button
          class.primary={command.id == :pump}
          aria-label={command.label}
          aria-keyshortcuts={command.keys}
          disabled={not can_run(command.id)}
          on.click={run(command.id)}
        >
          {command.label}<span class="wide-only"><KeyCaps keys={command.keys}/></span>
        </button>
      }
      <button aria-pressed={play.is_automatic} on.click={play.toggle_automatic()}>
        <Icon name={icons.sparkles}/>"Play itself"
      </button>
    </div>
    <div class="row" role="group" aria-label="Settings">
      <button class="ghost" aria-pressed={sound.is_on} on.click={sound.toggle()}>
        <Icon name={if sound.is_on { icons.volume_2 } else { icons.volume_x }}/>"Sound"
      </button>
      <button class="ghost" aria-pressed={play.is_slow} on.click={play.toggle_slow()}>
        <Icon name={icons.snail}/>"Slow"
      </button>
      <button class="ghost" on.click={play.toggle_pause()}>
        if play.is_paused {
          <Icon name={icons.play}/>"Play"
        } else {
          <Icon name={icons.pause}/>"Pause"
        }
      </button>
      <button class="ghost" on.click={play.start_over()}>
        <Icon name={icons.rotate_ccw}/>"Start over"
      </button>
    </div>
    <div class="tracks"><Tracks/><TrackButtons/></div>
  </div>
}
