// The buttons that start and stop a performance.
import icons { Icon }
import ./game
import ./show

pub view Transport() {
  <div class="transport">
    <button on.click={show.toggle(:birds, game.organ)}>
      if show.performer == :birds {
        <Icon name={icons.square}/>
        "Hush the birds"
      } else {
        <Icon name={icons.bird}/>
        "Hear the tune"
      }
    </button>
    <button class.primary={game.organ.stars() > 0} on.click={show.toggle(:truck, game.organ)}>
      if show.performer == :truck {
        <Icon name={icons.square}/>
        "Stop the truck"
      } else {
        <Icon name={icons.play}/>
        "Start the truck"
      }
    </button>
  </div>
}
