// The workbench's picture, its buttons and the help under them.
import icons { Icon }
import widgets/shortcuts { Command }
import ./bench { Bench, Handle, LoopChange }
import ./cabinet
import ./cabinet_view
import ./loops { Loop }
import ./plane { Vector }
import ./stage { arrow, pixel_of, position_of, reach }
import ./svg
import ./wire { Wire }
import ./wire_view
import ./workshop

const commands: List<Command<()>> = [Command { id: (), label: "Undo", keys: "mod+z" }]

var listener = shortcuts.Listener()

pub fn hear_key(event: KeyEvent) {
  if @listener.press(event, commands) is not none { workshop.undo() }
}

// How many nodes a key moves the ring.
table ring_move(key: Str, nodes: Int) -> Int? {
  "ArrowLeft"  | _ => -1
  "ArrowRight" | _ => 1
  "PageDown"   | _ => -10
  "PageUp"     | _ => 10
  "Home"       | _ => -nodes
  "End"        | _ => nodes
  _            | _ => none
}

fn hear_ring_key(event: KeyEvent, nodes: Int) {
  if not event.shift and ring_move(event.key, nodes) is some(along) {
    workshop.move_ring(along)
  } else {
    workshop.nudge_wire(arrow(event.key) else return)
  }

  event.prevent_default()
}

pub view BenchStage(bench: Bench) {
  var can_take = false
  live wire = Wire(bench.shape.track)
  live last_node = @wire.nodes.size - 2

  fn handle_of(event: PointerEvent) -> Handle? {
    bench.handle_at(position_of(event), reach * pixel_of(event))
  }

  <svg
    id="stage"
    viewBox="0 0 {cabinet.width} {cabinet.height}"
    role="group"
    aria-label="The track on the workbench"
    class.can-take={@can_take}
    class.holding={bench.is_holding()}
    on.pointerdown={
      if event.button == 0 and handle_of(event) is some(handle) {
        workshop.press(event.id, position_of(event), handle, pixel_of(event))
      }
    }
    on.pointermove={
      workshop.move(event.id, position_of(event))
      @can_take = handle_of(event) is not none
    }
    on.pointerup={
      workshop.release(event.id)

      // The keys go on from where the pointer left off.
      if handle_of(event) is :wire(_) { Window.focus("ring") }
    }
    on.pointercancel={workshop.release(event.id)}
  >
    <cabinet_view.Backboard/>
    for i, post in @wire.posts key i {
      <wire_view.Post
        knob={@wire.knob(i)}
        top={@wire.nodes[post.node]}
        role="slider"
        tabindex="0"
        aria-label="Post {i + 1}"
        aria-valuemin="1"
        aria-valuemax={@last_node}
        aria-valuenow={post.node}
        on.keydown={
          by = arrow(event.key) else return
          event.prevent_default()
          workshop.nudge_post(i, by.x > 0.0 or by.y < 0.0)
        }
        on.blur={workshop.end_nudging()}
      />
    }
    <cabinet_view.Plinth/>
    <wire_view.SpringWire nodes={@wire.nodes}/>
    <wire_view.Bell middle={@wire.bell()} rings={0}/>
    <cabinet_view.Lift/>
    for i, one in bench.loops() key i {
      <text class="loop-number" transform={svg.translate(middle_of(one, @wire.nodes))}>
        "{i + 1}"
      </text>
    }
    <circle
      id="ring"
      class="ring"
      r="16"
      transform={svg.translate(bench.ring())}
      role="slider"
      tabindex="0"
      aria-label="Ring on the wire"
      aria-describedby="keys"
      aria-valuemin="1"
      aria-valuemax={@last_node}
      aria-valuenow={bench.spot}
      on.keydown={hear_ring_key(event, @last_node)}
      on.blur={workshop.end_nudging()}
    />
  </svg>
}

fn middle_of(one: Loop, nodes: [Vector]) -> Vector {
  one.crossing.mix(nodes[(one.enters + one.leaves + 1) / 2], 0.58)
}

table label(change: LoopChange, number: Int) -> Text {
  :smaller | _ => "Make loop {number} smaller"
  :larger  | _ => "Make loop {number} larger"
  :remove  | _ => "Remove loop {number}"
}

table word(change: LoopChange) -> Str {
  :smaller => "Smaller"
  :larger  => "Larger"
  :remove  => "Remove"
}

pub view BenchControls(bench: Bench) {
  <div class="controls">
    <div class="row" role="group" aria-label="Loops">
      <button on.click={workshop.add_loop()}><Icon name={icons.plus}/>"Add a loop"</button>
      for i, _ in bench.loops() key i {
        <div class="loop" role="group" aria-label="Loop {i + 1}">
          <span>"Loop {i + 1}"</span>
          for change in LoopChange.all {
            <button
              class="ghost"
              aria-label={label(change, i + 1)}
              on.click={workshop.change_loop(i, change)}
            >
              {word(change)}
            </button>
          }
        </div>
      }
    </div>
    <div class="row end" role="group" aria-label="Workbench">
      <button disabled={not bench.can_undo()} on.click={workshop.undo()}>
        <Icon name={icons.undo_2}/>"Undo"
      </button>
      <button on.click={workshop.close()}>"Cancel"</button>
      <button class="primary" on.click={workshop.run()}><Icon name={icons.play}/>"Run"</button>
    </div>
    <p id="keys" class="keys">
      "Keys: "
      <kbd>"←"</kbd> <kbd>"→"</kbd>
      " move the ring, "
      <kbd>"↑"</kbd> <kbd>"↓"</kbd>
      " bend the wire there, and "
      <kbd>"Shift"</kbd>
      " with "
      <kbd>"←"</kbd> <kbd>"→"</kbd>
      " bends it sideways. "
      <kbd>"Shift"</kbd> <kbd>"Tab"</kbd>
      " goes to the posts, which "
      <kbd>"←"</kbd> <kbd>"→"</kbd>
      " slide."
    </p>
  </div>
}

// It lies over the picture, so that it's in sight and moves no button.
pub view BenchRefusal() {
  <div class="refusal" role="status">
    if workshop.refusal is some(refusal) { <p>{refusal.words}</p> }
  </div>
}

pub view BenchHelp() {
  <ul class="help" aria-label="How to bend">
    <li>
      <h2>"Bend the wire"</h2>
      <p>"Drag it anywhere, or drag the bell. It goes as far as there's room."</p>
    </li>
    <li>
      <h2>"Add a loop"</h2>
      <p>
        "Click or tap the wire to put the ring there, and press Add a loop. A track can have three."
      </p>
    </li>
    <li>
      <h2>"Slide a post"</h2>
      <p>"Drag its knob along the wire. It can't pass another post."</p>
    </li>
    <li>
      <h2>"Take it back"</h2>
      <p>"Undo takes back one drag, or one run of arrow keys. Cancel returns to your game."</p>
    </li>
  </ul>
}
