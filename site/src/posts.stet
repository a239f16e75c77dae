// How far a post may be moved during a game.
import ./cabinet
import ./curve
import ./plane { Vector, xy }
import ./room
import ./soundness { bell_clearance, knob_clearance, tightest_bend }
import ./track { Track }
import ./tuning
import ./wire { Wire }

// A post goes no further than this from where it began.
pub const post_range = xy(40.0, 60.0)

// A post goes as far toward `shift` as there's room for, and then slides along whatever stops it.
pub fn move_post(edit wire: Wire, post: Int, shift: Vector) {
  claim identical(wire.curled, old wire.curled)

  (x, y) = (post_range.x, post_range.y)
  wanted = xy(shift.x.clamp(-x, x), shift.y.clamp(-y, y))
  goal = room.furthest(wire.posts[post].goal, wanted, :after(8), at => has_room(wire, post, at))
  wire.aim_post(post, goal)
}

// Whether the sculpture would be whole with the post there, once all of the posts had arrived. No
// post may bury its knob, push the bell out of the picture or put a notch in the wire.
fn has_room(wire: Wire, post: Int, goal: Vector) -> Bool {
  if wire.posts[post].node <= wire.origin.anchor() { return false }
  var aimed = copy wire
  aimed.aim_post(post, goal)
  trial = aimed.settled()
  knob = trial.knob(post)
  knob.y <= cabinet.floor_at(knob.x) - knob_clearance
    and trial.bell().x <= cabinet.width - bell_clearance
    and not curve.bends_tighter(trial.nodes, tightest_bend)
    and (not wire.origin.must_stay_sound() or is_fit(trial.shape()))
}

fn is_fit(settled: Track) -> Bool {
  soundness.shape_flaw(settled) is none and tuning.can_keep_start(settled)
}
