// The buttons that start and stop a performance.
import icons { Icon }
import ./keys
import ./organ { Organ }
import ./show { Owner }

pub view Transport(organ: Organ, owner: Owner) {
  <div class="transport" role="presentation" on.click={keys.release_focus(event)}>
    <button class="birds" on.click={show.toggle(:birds(organ, owner))}>
      if show.performer == :birds {
        <Icon name={icons.square}/>
        <span>"Hush the birds"</span>
      } else {
        <Icon name={icons.bird}/>
        <span>"Hear the tune"</span>
      }
    </button>
    <button class.primary={organ.stars() > 0} on.click={show.toggle(:truck(organ, owner))}>
      if show.performer == :truck {
        <Icon name={icons.square}/>
        "Stop the truck"
      } else {
        <Icon name={icons.play}/>
        "Start the truck"
      }
    </button>
  </div>
}
