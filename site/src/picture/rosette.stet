// A prize rosette, as from the village show.
import ../puzzle { Rosette }

pub view Prize(rosette: Rosette) {
  <svg
    class="rosette {rosette.name}"
    viewBox="-32 -32 64 84"
    role="img"
    aria-label="{rosette.label} rosette"
  >
    <path class="ribbon" d="M-16 14l-9 32l10-4l6 8l9-30l9 30l6-8l10 4l-9-32z"/>
    for petal in 0..12 {
      <circle class="frill" cy="-21" r="8" transform="rotate({petal * 30})"/>
    }
    <circle class="center" r="19"/>
    <path class="star" d="M0-12l3.6 7.6l8.2 1l-6 5.8l1.5 8.2l-7.3-4l-7.3 4l1.5-8.2l-6-5.8l8.2-1z"/>
  </svg>
}
