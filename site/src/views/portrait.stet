import browser
import ../paint/scenes
import ../rules/band { Musician }

pub view Portrait(musician: Musician) {
  <canvas
    class="portrait"
    aria-hidden="true"
    key={musician}
    on.mount={scenes.paint_portrait(element, musician)}
  ></canvas>
}
