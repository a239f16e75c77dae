// Spots in the picture that many tests use.
import ../plane { xy }

// The bottom of Big Dipper's wide valley, which no marble reaches in the first three seconds.
pub const valley = xy(1012.0, 526.0)
pub const valley_node = 105

// The middle of a glass marble that's next for the lift.
pub const front_of_tray = xy(44.0, 693.5)
