// Copying a link to the truck, which a friend can open.
import browser
import icons { Icon }
import widgets/toasts
import ./game
import ./keys
import ./links
import ./organ { Organ }
import ./speaker { Speaker }

pub view CopyButton() {
  <button
    class="ghost icon copy"
    aria-label="Copy a link"
    data-tip="Copy a link to your truck as it stands"
    on.click={
      copy_link(game.organ)
      keys.release_focus(event)
    }
  >
    <Icon name={icons.link}/>
    <span>"Copy a link"</span>
  </button>
}

pub action copy_link(organ: Organ) {
  // The pipes may have changed while a browser was slow to copy, so the latest press counts.
  restart if running

  // Only this organ's link is copied, and nothing is saved, played or stopped.
  claim before Clipboard.write(copied) { copied.ends_with("?truck={links.write(organ)}") }
  claim never uses Storage
  claim never uses Speaker

  link = "{window.origin}{window.location.pathname}?truck={links.write(organ)}"
  if await Clipboard.write(link) {
    toasts.show("Copied. Whoever opens the link can hear your truck.", kind: :success)
  } else {
    toasts.show("This browser wouldn't copy the link, which is {link}", kind: :error, duration: 0s)
  }
}
