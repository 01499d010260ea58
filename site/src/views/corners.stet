// The buttons in the corners that the round table leaves free.
import icons { Icon }
import ../chimes
import ../controls
import ../world
import ./about { About }

pub view Corners() {
  var is_explaining = false

  <button class="corner top start" on.click={@is_explaining = true}>
    <Icon name={icons.info}/><span>"How it works"</span>
  </button>
  <button class="corner top finish" aria-pressed={chimes.is_on} on.click={chimes.toggle()}>
    <Icon name={if chimes.is_on { icons.volume_2 } else { icons.volume_x }}/><span>"Chimes"</span>
  </button>
  <button class="corner bottom start" on.click={world.raise_storm()}>
    <Icon name={icons.cloud_lightning}/><span>"Storm"</span>
  </button>
  <button class="corner bottom finish" on.click={controls.lay_new_table()}>
    <Icon name={icons.dices}/><span>"New table"</span>
  </button>
  if @is_explaining { <About on.close={@is_explaining = false}/> }
}
