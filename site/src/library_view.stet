// The list of tracks, and the buttons that act on the current one.
import icons { Icon }
import widgets/dialog
import ./deleting
import ./library
import ./name { BadName, Name }
import ./saving
import ./sharing
import ./shelf { Kept, NotSaved }
import ./track { BuiltIn }
import ./tuning { BadTuning }
import ./workshop

pub view Tracks() {
  <div class="row track-list" role="group" aria-label="Track" tabindex="-1">
    <div class="segmented">
      for which in BuiltIn.all {
        <button
          aria-pressed={library.choice == :built_in(which)}
          on.click={library.choose_built_in(which)}
        >
          {which.title}
        </button>
      }
      if library.unsaved is some(unsaved) {
        <button
          aria-pressed={library.choice == :unsaved}
          on.click={library.choose_unsaved(unsaved)}
        >
          {name.unsaved}
        </button>
      }
    </div>
    for one in library.kept { <SavedTrack one={one}/> }
    for one in library.kept if one.track is none {
      <p class="damaged warning">"“{one.name}” is damaged, and can't be opened."</p>
    }
  </div>
}

view SavedTrack(one: Kept) {
  <div class="segmented saved">
    <button aria-pressed={library.is_playing(one)} on.click={library.choose_saved(one)}>
      {one.name}
    </button>
    <button
      class="delete"
      aria-label="Delete {one.name}"
      title="Delete"
      on.click={deleting.delete(one)}
    >
      <Icon name={icons.trash_2}/>
    </button>
  </div>
}

pub view TrackButtons() {
  var is_saving = false
  var uncopied: Text? = none

  action copy_link() {
    skip if running

    if await sharing.copy_link() is some(address) { @uncopied = address }
  }

  <div class="row track-buttons" role="group" aria-label="This track">
    <button id="bend" on.click={workshop.open()}><Icon name={icons.spline}/>"Bend"</button>
    <button on.click={@is_saving = true}><Icon name={icons.save}/>"Save"</button>
    <button on.click={copy_link()}><Icon name={icons.link}/>"Copy link"</button>
  </div>
  if @is_saving { <SaveDialog on.close={@is_saving = false}/> }
  if @uncopied is some(address) {
    <dialog.Dialog aria-label="Link to this track" on.close={@uncopied = none}>
      <form on.submit={@uncopied = none}>
        <label>
          "This browser wouldn't copy the link, so here it is." <input readonly value={address}/>
        </label>
        <footer><button>"Close"</button></footer>
      </form>
    </dialog.Dialog>
  }
}

view SaveDialog(on.close) {
  var typed = ""
  var problem = ""

  action save() {
    skip if running

    @problem = ""
    is_saved = await saving.save(Name(@typed)) catch e {
      @problem = match e {
        BadName(bad) => bad.words
        BadTuning(bad) => bad.words()
        NotSaved(why) => why.words
      }

      return
    }

    if is_saved { await on.close() }
  }

  <dialog.Dialog aria-label="Save this track" on.close={on.close()}>
    <form on.submit={save()}>
      <h2>"Save this track"</h2>
      <label>
        "Name"
        <input autofocus autocomplete="off" aria-invalid={@problem != ""} value={edit @typed}/>
      </label>
      <p class="danger" role="alert">{@problem}</p>
      <footer>
        <button type="button" on.click={on.close()}>"Cancel"</button>
        <button class="primary">"Save track"</button>
      </footer>
    </form>
  </dialog.Dialog>
}
