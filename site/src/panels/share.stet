// A button that copies a link to the pose on the stage.
import browser
import icons { Icon }
import widgets/toasts
import ../game

const label = "Copy a link to this pose"

action copy_link() {
  skip if running

  link = "{window.location.origin}{game.address}"
  if await Clipboard.write(link) {
    toasts.show("Link copied. See if a friend can pack her.", kind: :success)
  } else {
    toasts.show("This browser wouldn't copy it. The link is {link}", kind: :warning, duration: 0s)
  }
}

pub view Share() {
  <button class="ghost icon" aria-label={label} data-tip={label} on.click={copy_link()}>
    <Icon name={icons.link}/>
  </button>
}
