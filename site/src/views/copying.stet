// Copies text, and says whether that worked.
import widgets/toasts

pub action copy_text(text: Text, noun: Text) {
  skip if running

  if await Clipboard.write(text) {
    toasts.show("The {noun} is copied.", kind: :success)
  } else {
    toasts.show(
      "This browser wouldn't copy it. Select the text and copy it yourself.",
      kind: :error,
    )
  }
}
