// The notice that something couldn't be saved. A slot's own notice won't do, since it doesn't come
// back for the next failure once it's dismissed, and it lies over the buttons.

pub type Save = progress | sound

// The saves that failed at their latest try, unless the player has seen to the notice since.
var failed: List<Save> = []

// Call this after every try at saving.
pub fn report(save: Save, has_failed: Bool) {
  @failed.retain(other => other != save)
  if has_failed { @failed.push(save) }
}

pub fn hide() { @failed.clear() }

// This takes room of its own wherever it's drawn, so it covers nothing but the picture.
pub view Notice() {
  if not @failed.is_empty() {
    <div class="notice" role="alert">
      <span>"Your changes couldn't be saved on this device."</span>
      <button class="small" on.click={hide()}>"Dismiss"</button>
    </div>
  }
}
