// Drawings of garments and aliens. Their names are always written nearby, so screen readers skip
// them.
import ../../share/fashion { Garment, Kind, Outfit, Wardrobe }
import ./looks { Look, look_of }

pub view GarmentIcon(kind: Kind, look: Look) {
  <svg class="garment-icon" viewBox="0 0 100 100" aria-hidden="true">
    <svg viewBox={frame_of(kind)}><Clothing look={look}/></svg>
    if look.number is some(number) {
      <text class="twin-number" x="96" y="94">"{number}"</text>
    }
  </svg>
}

table frame_of(kind: Kind) -> Literal {
  :hat   => "24 -4 72 68"
  :coat  => "18 77 84 80"
  :shoes => "57 148 43 43"
}

// A garment's picture and its name.
pub view GarmentTag(wardrobe: Wardrobe, garment: Garment) {
  <span class="garment">
    <GarmentIcon kind={garment.kind} look={look_in(wardrobe, garment)}/>
    <span>{wardrobe.name_of(garment)}</span>
  </span>
}

fn look_in(wardrobe: Wardrobe, garment: Garment) -> Look {
  look_of(garment.kind, wardrobe.rail(garment.kind), garment.index)
}

view Clothing(look: Look) {
  <g class="clothing">
    <path d={look.cut.cloth} fill={look.dye.fill}/>
    <path class="trim" d={look.cut.trim}/>
  </g>
}

pub view DressedAlien(seat: Int, wardrobe: Wardrobe, outfit: Outfit) {
  <svg class="alien seat-{seat}" viewBox="0 0 120 190" aria-hidden="true">
    <path class="skin" d="M47 130h8v48h-8zM65 130h8v48h-8zM54 78h12v12H54z"/>
    <circle class="skin" cx="28" cy="132" r="5"/>
    <circle class="skin" cx="92" cy="132" r="5"/>
    <AlienHead/>
    for kind in Kind.all.reversed() {
      look = look_in(wardrobe, outfit.garment(kind))
      <g class="worn-{kind.name}"><Clothing look={look}/></g>
      if kind is :shoes {
        <g transform="matrix(-1 0 0 1 120 0)"><Clothing look={look}/></g>
      }
    }
  </svg>
}

pub view Head(seat: Int, is_robot: Bool) {
  <svg class="face seat-{seat}" viewBox="16 20 88 76" aria-hidden="true">
    if is_robot { <RobotHead/> } else { <AlienHead/> }
  </svg>
}

view AlienHead() {
  <path class="feeler" d="M36 62q-11-1-13-10M84 62q11-1 13-10"/>
  <circle class="skin" cx="22" cy="50" r="4"/>
  <circle class="skin" cx="98" cy="50" r="4"/>
  <path class="skin" d="M33 58q0-21 27-21t27 21q-3 26-27 27q-24-1-27-27z"/>
  <path
    class="ink"
    d="M40 56q15-1 16 13q-15 1-16-13zM80 56q-15-1-16 13q15 1 16-13zM54 75q6 3 12 0q-6 8-12 0z"
  />
  <circle cx="47" cy="60" r="1.8" fill="white"/>
  <circle cx="73" cy="60" r="1.8" fill="white"/>
}

view RobotHead() {
  <path class="feeler" d="M60 40V30M27 62h66"/>
  <circle class="skin" cx="60" cy="28" r="5"/>
  <rect class="skin" x="33" y="40" width="54" height="44" rx="9"/>
  <path class="ink" d="M43 53h11v11H43zM66 53h11v11H66zM48 72h24v4H48z"/>
}
