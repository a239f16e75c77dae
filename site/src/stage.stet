// The picture of the whole sculpture.
import ./cabinet
import ./cabinet_view
import ./marble_view
import ./plane { Vector, xy }
import ./play
import ./pointers { Target }
import ./posts { post_range }
import ./wire_view

// How near a press has to be to what it takes, in the screen's pixels.
pub const reach = 30.0
const nudge = 10.0

// How much of the picture one of the screen's pixels covers.
pub fn pixel_of(event: PointerEvent) -> F64 { cabinet.width / event.width }

pub fn position_of(event: PointerEvent) -> Vector { xy(event.x, event.y) * pixel_of(event) }

fn target_of(event: PointerEvent) -> Target? {
  pointers.target_at(play.sculpture, position_of(event), reach * pixel_of(event))
}

pub table arrow(key: Str) -> Vector? {
  "ArrowUp"    => xy(0.0, -nudge)
  "ArrowDown"  => xy(0.0, nudge)
  "ArrowLeft"  => xy(-nudge, 0.0)
  "ArrowRight" => xy(nudge, 0.0)
  else         => none
}

pub view Stage() {
  var hovered: Target? = none

  <svg
    id="stage"
    viewBox="0 0 {cabinet.width} {cabinet.height}"
    role="group"
    aria-label="A marble sculpture made of one spring wire"
    class.can-take={@hovered is not none}
    class.holding={play.pointers.is_holding()}
    on.pointerdown={
      if event.button == 0 and target_of(event) is some(target) {
        play.press(event.id, position_of(event), target, pixel_of(event))
        @hovered = none
      }
    }
    on.pointermove={
      play.move(event.id, position_of(event))
      @hovered = if play.pointers.is_holding() { none } else { target_of(event) }
    }
    on.pointerup={play.release(event.id)}
    on.pointercancel={play.cancel(event.id)}
    on.pointerleave={@hovered = none}
  >
    <marble_view.Glazes/>
    <cabinet_view.Backboard/>
    <wire_view.RelaxedShape nodes={play.sculpture.wire.relaxed}/>
    if play.wakes.reach is some(y) {
      <wire_view.Reach y={y} caption={play.wakes.caption}/>
    }
    <Posts/>
    <cabinet_view.Plinth/>
    if play.sculpture.marbles.in_tray() > 0 { <cabinet_view.TrayHint/> }
    if play.procession is some(procession) {
      <wire_view.Cue
        under={play.sculpture.wire.relaxed[procession.valley]}
        is_lit={procession.is_sweeping()}
      />
    }
    <wire_view.SpringWire nodes={play.sculpture.wire.nodes}/>
    <wire_view.Bell middle={play.sculpture.wire.bell()} rings={play.score.rings}/>
    <Marbles/>
    <cabinet_view.Lift/>
    if @hovered is :wire(node) and play.sculpture.wire.nodes.get(node) is some(at) {
      <wire_view.Pinch at={at} is_closed={false}/>
    }
    for i, node in play.pointers.gripped_nodes() key i {
      <wire_view.Pinch at={play.sculpture.wire.nodes[node]} is_closed={true}/>
    }
    if play.playing is some(stroke) {
      <wire_view.Pinch at={play.sculpture.wire.nodes[stroke.grip.node]} is_closed={true}/>
    }
  </svg>
}

view Posts() {
  for i, post in play.sculpture.wire.posts key i {
    <wire_view.Post
      knob={play.sculpture.wire.knob(i)}
      top={play.sculpture.wire.nodes[post.node]}
      role="slider"
      tabindex="0"
      aria-label="Post {i + 1}"
      aria-orientation="vertical"
      aria-valuemin={-post_range.y}
      aria-valuemax={post_range.y}
      aria-valuenow={-post.goal.y.round().to_int_clamped()}
      on.keydown={
        by = arrow(event.key) else return
        event.prevent_default()
        play.nudge_post(i, by)
      }
    />
  }
}

view Marbles() {
  for id, wake in play.wakes.all key id { <marble_view.Trail id={id} trail={wake.trail}/> }
  for id, wake in play.wakes.all key id {
    <marble_view.Marble id={id} position={play.sculpture.position(id)} angle={wake.angle}/>
  }
}
