// Warns of saved text that couldn't be read, for as long as it's kept.
import browser
import widgets/dialog
import ./desk

pub view DamageAlert() {
  action discard() {
    skip if running

    asked_about = copy desk.damaged
    is_sure = await dialog.confirm(
      "Discard the saved text that couldn't be read?",
      detail: "This can't be undone. Download it first if it may be needed.",
      accept: "Discard",
      is_destructive: true,
    )

    if is_sure { desk.discard_damaged(asked_about) }
  }

  <div class="alert warning unreadable" role="alert">
    <p>
      "Some of what was saved in this browser couldn't be read, so an order may be missing, or be an old copy. Its text is kept until you discard it."
    </p>
    <button class="small" on.click={download()}>"Download the text"</button>
    <button class="small" on.click={discard()}>"Discard the text"</button>
  </div>
}

fn download() {
  Files.download(File([desk.damaged.join("\n")], "Damaged orders.txt"))
}
