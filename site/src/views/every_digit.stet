// A number written out in full, however long it is.
import icons { Icon }
import widgets/toasts
import ../number { Number }
import ../wording

pub view EveryDigit(number: Number, label: Str) {
  live text = number.text()

  action copy_digits() {
    skip if running

    length = number.length()
    if await Clipboard.write(@text) {
      toasts.show("Copied {wording.digits(length)}.", kind: :success)
    } else {
      toasts.show("This browser wouldn't copy it.", kind: :warning)
    }
  }

  <div class="every-digit">
    <div class="caption">
      <span>"{label}, all {wording.digits(number.length())}"</span>
      <button class="ghost small" on.click={copy_digits()}>
        <Icon name={icons.clipboard_copy}/>"Copy"
      </button>
    </div>
    <p
      class="scroll"
      class.gold={number.is_palindrome()}
      role="region"
      aria-label={label}
      tabindex="0"
    >
      {@text}
    </p>
  </div>
}
