// Drawings of bowls from the side. One unit of a drawing is one millimeter.
import ../../share/bowl { MatchingSet, Measurement }
import ./wording { size_text }

// Only a height and a width are known, so every bowl is this profile, stretched to its size. It's 1
// wide and 1 high, and the middle of its foot is at the origin.
const profile = "M-.5 -1H.5C.5 -.58 .39 -.24 .18 -.11V0H-.18V-.11C-.39 -.24 -.5 -.58 -.5 -1Z"

const typical_size = Measurement { height: 75, width: 150 }

// The room that each drawing gets. Drawings that share one can be compared by eye.
pub data Scale { height: Int, width: Int }

pub fn Scale.fitting(sizes: [Measurement]) -> Scale {
  Scale {
    height: sizes.map(size => size.height).max() else typical_size.height,
    width: sizes.map(size => size.width).max() else typical_size.width,
  }
}

pub fn Scale.for_sets(sets: [MatchingSet]) -> Scale {
  Scale.fitting(sets.flat_map(set => set.bowls.map(it => it.size())))
}

// A potter's set always has the same one of style.css's six glazes.
pub fn glaze_of(name: Str) -> Int { name.bytes.sum(byte => Int(byte)) % 6 }

// A set, side by side.
pub view Shelf(set: MatchingSet, scale: Scale) {
  <div class="shelf">
    for chosen in set.bowls {
      <figure>
        <Outline size={chosen.size()} scale={scale}/>
        <figcaption>
          <b>"Bowl {chosen.number}"</b><span class="size">{size_text(chosen.size())}</span>
        </figcaption>
      </figure>
    }
  </div>
}

pub view EmptyShelf() {
  <div class="shelf">
    for _ in 0..4 {
      <figure><Outline size={none} scale={Scale.fitting([])}/><figcaption></figcaption></figure>
    }
  </div>
}

// A set drawn in one place. The more alike its bowls are, the more they look like one line.
pub view Overlay(set: MatchingSet, scale: Scale) {
  <Drawing scale={scale}>
    for chosen in set.bowls { <Profile size={chosen.size()}/> }
  </Drawing>
}

// A bowl that hasn't been measured is dashed.
pub view Outline(size: Measurement?, scale: Scale) {
  <Drawing scale={scale}>
    if size is some(known) {
      <Profile size={known}/>
    } else {
      <path
        class="bowl unmeasured"
        d={profile}
        transform="scale({scale.width} {scale.height}) scale(.8)"
      />
    }
  </Drawing>
}

view Profile(size: Measurement) {
  <path class="bowl" d={profile} transform="scale({size.width} {size.height})"/>
}

// The figures are always written beside a drawing, so screen readers skip it.
view Drawing(scale: Scale, children: view()) {
  <svg
    class="outline"
    viewBox="{F64(scale.width) / -2.0} -{scale.height} {scale.width} {scale.height}"
    preserveAspectRatio="xMidYMax meet"
    aria-hidden="true"
  >
    children()
  </svg>
}
