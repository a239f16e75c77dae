// The workbench's state. The game is frozen for as long as it's open.
import widgets/toasts
import ./bench { Bench, Handle, LoopChange, Refusal }
import ./library
import ./plane { Vector }
import ./play
import ./tuning

pub var bench: Bench? = none

// Why the latest press of a button or a key did nothing.
pub var refusal: Refusal? = none

pub live is_open = @bench is not none
pub live has_changes = @bench?.can_undo() == true

pub fn open() {
  track = tuning.of(play.sculpture.wire) catch bad {
    toasts.show("Couldn't open the workbench. {bad.words()}", kind: :error, duration: 10s)
    return
  }

  play.let_go()
  @bench = Bench(track)
  @refusal = none
  Window.focus("ring")
}

pub fn close() {
  @bench = none
  Window.focus("bend")
}

pub fn run() {
  library.choose_unsaved(@bench?.shape else return)
  play.resume()
  close()
}

// Each press of a pointer, a key or a button clears the last refusal, and may give a new one.
fn answer_press(work: fn(edit Bench) -> Refusal?) {
  if edit @bench is some(open) { @refusal = work(edit open) }
}

// This is for a press that can't be refused.
fn obey_press(work: fn(edit Bench)) {
  answer_press(open => {
    work(edit open)
    none
  })
}

// What only goes on with a press, or ends one, leaves the refusal there to be read.
fn follow_through(work: fn(edit Bench)) {
  if edit @bench is some(open) { work(edit open) }
}

pub fn press(pointer: Int, at: Vector, handle: Handle, pixel: F64) {
  obey_press(open => open.press(pointer, at, handle, pixel: pixel))
}

pub fn move(pointer: Int, to: Vector) { follow_through(open => open.move(pointer, to)) }

pub fn release(pointer: Int) { follow_through(open => open.release(pointer)) }

// A button that's let go in another window is never reported.
task let_go_on_blur {
  loop {
    await Window.wait_for(["blur"])
    follow_through(open => open.let_go())
  }
}

pub fn move_ring(nodes: Int) { obey_press(open => open.move_ring(nodes)) }

pub fn nudge_wire(by: Vector) { answer_press(open => open.nudge_wire(by)) }

pub fn nudge_post(post: Int, is_onward: Bool) {
  obey_press(open => open.nudge_post(post, is_onward))
}

// A run of arrow keys ends when the focus moves on. A pointer's drag doesn't, since it moves the
// focus.
pub fn end_nudging() {
  follow_through(open => if not open.is_holding() { open.let_go() })
}

pub fn add_loop() { answer_press(open => open.add_loop()) }

pub fn change_loop(number: Int, change: LoopChange) {
  answer_press(open => open.change_loop(number, change))

  // The button that was pressed has gone.
  if change == :remove and @refusal is none { Window.focus("ring") }
}

pub fn undo() {
  obey_press(open => open.undo())

  // A disabled button can't keep the focus.
  if @bench?.can_undo() == false { Window.focus("ring") }
}
