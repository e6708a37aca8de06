// An old set, on which a seat's alien models an outfit.
import ../../share/fashion { Outfit, Wardrobe }
import ./pictures { DressedAlien }

pub view Television(seat: Int, wardrobe: Wardrobe, outfit: Outfit) {
  <div class="television">
    <div class="tube">
      <span class="station">"Earth TV"</span>
      <DressedAlien seat={seat} wardrobe={wardrobe} outfit={outfit}/>
      <span class="caption">"Date unknown"</span>
    </div>
    <div class="controls">
      <span class="knob"></span><span class="knob"></span><span class="speaker"></span>
    </div>
  </div>
}
