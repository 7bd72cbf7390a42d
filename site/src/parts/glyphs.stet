// Line drawings of the equipment.
import ../rules/equipment { Kind }

pub view Glyph(kind: Kind) {
  <svg class="drawing" viewBox="0 0 32 32" aria-hidden="true">
    match kind {
      :trolley => {
        <path d="M6 3v22h20V3M6 14h20M12 14V9M20 14V9M11 25l-1-6h5l-1 6M18 25l-1-6h5l-1 6"/>
        <circle cx="10" cy="28" r="2"/>
        <circle cx="22" cy="28" r="2"/>
        <Tulips/>
      }
      :shelf => <path d="M2 19l8-8h20l-8 8zM2 19v3h20v-3M22 22l8-8v-3M9 19l8-8M15.5 19l8-8"/>
      :bucket => {
        <path d="M7 16h18M8.5 16l2 13h11l2-13M9.2 20h13.6M14 16l-2-7M18 16l2-7"/>
        <Tulips/>
      }
    }
  </svg>
}

view Tulips() {
  <path class="petal" d="M9.5 4l1.7 1.2L12 3.5l.8 1.7L14.5 4v3a2.5 2.5 0 0 1-5 0z"/>
  <path class="petal" d="M17.5 4l1.7 1.2L20 3.5l.8 1.7L22.5 4v3a2.5 2.5 0 0 1-5 0z"/>
}
