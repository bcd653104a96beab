import icons { Icon }

// The next row moves up under the pointer, so the second half of a double click is ignored.
pub view RemoveButton(name: Str, on.remove) {
  <button
    class="ghost icon small"
    aria-label="Remove {name}"
    data-tip="Remove"
    on.click={if event.click_count < 2 { on.remove() }}
  >
    <Icon name={icons.x}/>
  </button>
}
