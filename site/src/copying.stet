// Puts a message to the buyer on the clipboard, and tells the inspector whether that worked.
import widgets/toasts

pub action copy_request(letter: Text) {
  skip if running

  if await Clipboard.write(letter) {
    toasts.show("Copied. Paste it into a message to the buyer.", kind: :success)
  } else {
    toasts.show("This browser wouldn't copy it.", kind: :error)
  }
}
