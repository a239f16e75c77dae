// Where a track came from, and all the ways in which that changes how it plays. The built-in tracks
// were laid out with room to spare, and a track of someone's own may go to every limit.
import ./track { BuiltIn, Track }

pub type Origin = built_in(BuiltIn) | own

// A track that's exactly a built-in one plays as that one does, under any name.
pub fn Origin.of(track: Track) -> Origin { :built_in(BuiltIn.of(track) else return :own) }

// No post moves this node, or any before it. A track of someone's own can have a post right by the
// lift, and a built-in track's are so far off that they can't move its start by a unit.
pub fn Origin.anchor(self) -> Int {
  match self {
    :built_in(_) => 0
    :own => track.last_held_node
  }
}

// Whether a marble could touch both walls of a valley, though they're far apart along the wire.
pub fn Origin.may_have_narrow_valleys(self) -> Bool { self is :own }

// Whether a post has to stop short of making the track unsound, as well as at every post's limits.
pub fn Origin.must_stay_sound(self) -> Bool { self is :own }
