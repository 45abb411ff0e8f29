// The button that copies a puzzle's address, to send to a friend.
import browser
import icons { Icon }
import widgets/toasts

pub view CopyLink() {
  <button class="ghost" on.click={copy_link()}>
    <Icon name={icons.link}/>"Copy a link to this puzzle"
  </button>
}

action copy_link() {
  skip if running

  if await Clipboard.write(window.location.href) {
    toasts.show("The link is copied.", kind: :success)
  } else {
    toasts.show("This browser wouldn't copy it. Use the link in the address bar.", kind: :warning)
  }
}
