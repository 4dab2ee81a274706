// The gardens and fences as things to press. They lie under the drawings, which let the pointer
// through.
import ../fence { Fence }
import ../hand { Spot }
import ../repeats
import ../session
import ../words
import ./attention
import ./drag
import ./layout { Layout, fence_width, overhang }

pub view Controls(layout: Layout) {
  live has_hedges = session.shown.hedges.size + session.shown.spare_hedges > 0

  for house in session.shown.houses() { <GardenButton layout={layout} house={house}/> }
  if @has_hedges {
    for between in fence.all_among(layout.houses) key (between.low, between.high) {
      <FenceButton layout={layout} between={between}/>
    }
  }
}

view GardenButton(layout: Layout, house: Size) {
  live area = layout.garden(house)

  <Button
    layout={layout}
    spot={:garden(house)}
    id="garden-{house}"
    aria-label="{session.residents[house].title}'s garden"
    aria-description={words.household(session.shown, session.residents, house)}
  >
    <rect
      class="outline"
      x={@area.x + 12.0}
      y={@area.y + 14.0}
      width={@area.width - 24.0}
      height={@area.height - 28.0}
      rx="16"
    />
    <rect class="target" x={@area.x} y={@area.y} width={@area.width} height={@area.height}/>
    <g transform={layout.ornament_spot(house).translation()}>
      <Handle width={96.0} height={96.0}/>
    </g>
  </Button>
}

view FenceButton(layout: Layout, between: Fence) {
  live hedges = session.shown.hedges
  live has_hedge = @hedges.has(between)
  live line = if @has_hedge { layout.fence(between) } else { layout.clear_part(between, @hedges) }
  live half = @line.length() / 2.0 + (if @has_hedge { overhang } else { 0.0 })
  live kind = if @has_hedge { "Hedge" } else { "Fence" }

  <Button
    layout={layout}
    spot={:fence(between)}
    id="fence-{between.low}-{between.high}"
    aria-label="{@kind} {words.between(session.residents, between)}"
    class.inert={session.held is some(:garden(_))}
  >
    <g transform="{@line.middle().translation()} rotate({@line.degrees()})">
      <rect class="outline" x={-@half} y="-26" width={2.0 * @half} height="52" rx="24"/>
      <rect
        class="target"
        x={-@half}
        y={-fence_width / 2.0}
        width={2.0 * @half}
        height={fence_width}
      />
      // If this left with its hedge, the click or the touch that ends the drag would be lost too.
      <Handle width={2.0 * @half} height={if @has_hedge { fence_width } else { 0.0 }}/>
    </g>
  </Button>
}

// A finger on a handle drags its piece, and a finger anywhere else scrolls the page. Browsers
// ignore the style `touch-action` inside an SVG, so it takes a handler.
view Handle(width: F64, height: F64) {
  <rect
    class="target handle"
    x={-width / 2.0}
    y={-height / 2.0}
    width={width}
    height={height}
    on.touchstart={drag.grip()}
    on.touchmove.prevent={}
  />
}

view Button(layout: Layout, spot: Spot, children: view(), ...g) {
  <g
    class="spot"
    role="button"
    tabindex="0"
    aria-pressed={session.held == spot}
    aria-disabled={session.is_won}
    class.hinted={session.hint is some(hint) and hint.involves(spot)}
    class.under-drag={drag.target(layout) == spot}
    on.pointerdown={drag.begin(spot, event)}
    // With this handler too, the pointer is followed even outside the picture.
    on.pointermove={}
    on.pointerenter={attention.look_at(spot)}
    on.pointerleave={attention.look_away(spot)}
    on.focus={attention.look_at(spot)}
    on.blur={attention.look_away(spot)}
    on.click={drag.click(spot, event)}
    // A win moves the focus, and the browser would press whatever had it next.
    on.keydown.enter.prevent={if repeats.is_new_key(event) { session.choose(spot) }}
    on.keydown.space.prevent={if repeats.is_new_key(event) { session.choose(spot) }}
    ...
  >
    children()
  </g>
}

// A plus sign on each fence that a hedge could go to.
pub view Openings(layout: Layout) {
  live can_plant = match session.held {
    some(:fence(_)) => true
    some(:garden(_)) => false
    none => session.shown.spare_hedges > 0 and not session.is_won
  }

  for between in fence.all_among(layout.houses)
      if @can_plant and session.shown.is_open(between)
      key (between.low, between.high) {
    <g class="opening" transform={layout.fence(between).middle().translation()}>
      <circle r="11"/>
      <path d="M-5 0h10M0-5v10"/>
    </g>
  }
}
