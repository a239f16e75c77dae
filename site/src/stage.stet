// The picture of the whole sculpture.
import ./cabinet
import ./cabinet_view
import ./marble_view
import ./play
import ./wire_view

pub view Stage() {
  <svg
    id="stage"
    viewBox="0 0 {cabinet.width} {cabinet.height}"
    role="group"
    aria-label="A marble sculpture made of one spring wire"
  >
    <marble_view.Glazes/>
    <cabinet_view.Backboard/>
    <wire_view.RelaxedShape nodes={play.sculpture.wire.relaxed}/>
    <Posts/>
    <cabinet_view.Plinth/>
    <wire_view.SpringWire nodes={play.sculpture.wire.nodes}/>
    <Marbles/>
    <cabinet_view.Lift/>
  </svg>
}

view Posts() {
  for i, post in play.sculpture.wire.posts key i {
    <wire_view.Post knob={play.sculpture.wire.knob(i)} top={play.sculpture.wire.nodes[post.node]}/>
  }
}

view Marbles() {
  for id, wake in play.wakes.all key id { <marble_view.Trail id={id} trail={wake.trail}/> }
  for id, wake in play.wakes.all key id {
    <marble_view.Marble id={id} position={play.sculpture.position(id)} angle={wake.angle}/>
  }
}
