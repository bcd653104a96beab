// A field that has no Save button. What's typed is saved at Enter, or on leaving the field or the
// page, and not at each key, so that it's one step to undo.
pub view SavedField(text: Text, on.save: Text, ...input) {
  var typed: Text? = none

  fn save() {
    if @typed.take() is some(finished) { on.save(finished) }
  }

  // The browser tells a field nothing when its page is closed or reloaded.
  task save_on_leaving {
    run while @typed is not none

    await Window.wait_for(["visibilitychange", "pagehide"])
    save()
  }

  <input
    value={@typed else text}
    on.input={@typed = value}
    on.change={save()}
    on.blur={save()}
    ...
  />
}
