// A map of the parties, with an arrow for each suggested handover.
import extra/zoomable { Zoomable }
import ../rules/handovers { Handover, Pair }
import ../rules/parties { Party, Role }
import ./geography { Outline }
import ./plotting { Frame, Pin, Point, height, pin_radius, width }

pub view RouteMap(parties: List<Party>, plan: List<Handover>, pointed_at: Pair?) {
  live frame = plotting.frame_round(parties.map(it => it.place))
  live pins = plotting.place_pins(parties, @frame)
  live arrows = plan.filter_map(it => arrow_for(it, @pins))
  live has_highlight = @arrows.any(it => pointed_at == it.pair)
  live named_pins =
    plotting.with_labels(@pins, @arrows.flat_map(it => [it.along(0.3), it.along(0.7)]))

  <figure>
    <Zoomable label="Map of the parties">
      <svg viewBox="0 0 {width} {height}" role="group" aria-label="The suggested handovers">
        <Backdrop frame={@frame}/>
        for index, arrow in @arrows key index {
          <Trip
            arrow={arrow}
            rank={index + 1}
            is_faded={@has_highlight and pointed_at != arrow.pair}
          />
        }
        for pin in @named_pins key pin.party.id { <Marker pin={pin}/> }
      </svg>
    </Zoomable>
    <figcaption class="row">
      for role in Role.all { <span class="dotted tone-{role.name}">{role.title}</span> }
    </figcaption>
  </figure>
}

data Arrow { pair: Pair, from: Point, to: Point }

fn Arrow.along(self, part: F64) -> Point {
  Point { x: @from.x + (@to.x - @from.x) * part, y: @from.y + (@to.y - @from.y) * part }
}

fn arrow_for(handover: Handover, pins: [Pin]) -> Arrow? {
  buyer = try pins.first_where(pin => pin.party.id == handover.route.buyer.id)
  grower = try pins.first_where(pin => pin.party.id == handover.route.grower.id)
  Arrow { pair: handover.pair(), from: buyer.at, to: grower.at }
}

fn points_of(outline: Outline, frame: Frame) -> Text {
  outline
    .map(((north, east)) => frame.plot(north, east))
    .map(it => "{it.x.to_fixed(1)},{it.y.to_fixed(1)}")
    .join(" ")
}

view Backdrop(frame: Frame) {
  <defs>
    <marker
      id="arrowhead"
      viewBox="0 0 10 10"
      refX="16"
      refY="5"
      markerWidth="6"
      markerHeight="6"
      orient="auto"
    >
      <path d="M0 0l10 5-10 5z"/>
    </marker>
    <pattern
      id="fields"
      width="9"
      height="9"
      patternUnits="userSpaceOnUse"
      patternTransform="rotate(32)"
    >
      <rect class="field" width="9" height="9"/>
      <rect class="furrow" width="9" height="3"/>
    </pattern>
  </defs>
  <rect class="water" width={width} height={height}/>
  <polygon class="land" fill="url(#fields)" points={points_of(geography.land, frame)}/>
  for index, lake in geography.lakes key index {
    <polygon class="water" points={points_of(lake, frame)}/>
  }
  for index, river in geography.rivers key index {
    <polyline class="river" points={points_of(river, frame)}/>
  }
}

view Trip(arrow: Arrow, rank: Int, is_faded: Bool) {
  middle = arrow.along(0.4)

  <g class="trip" class.faded={is_faded} aria-hidden="true">
    <line
      x1={arrow.from.x}
      y1={arrow.from.y}
      x2={arrow.to.x}
      y2={arrow.to.y}
      marker-end="url(#arrowhead)"
    />
    // On a short arrow, the number would hide the head.
    if arrow.from.distance_to(arrow.to) > 6.0 * pin_radius {
      <circle cx={middle.x} cy={middle.y} r={pin_radius}/>
      <text x={middle.x} y={middle.y}>"{rank}"</text>
    }
  </g>
}

view Marker(pin: Pin) {
  tip = "{pin.party.name}, {pin.party.place.town}"

  // A pin with no room for its name takes the focus, so that the keyboard can bring up its tip.
  <g
    class="pin tone-{pin.party.role.name}"
    role="img"
    aria-label={tip}
    data-tip={tip}
    tabindex={if pin.label is none { 0 }}
  >
    <circle cx={pin.at.x} cy={pin.at.y} r={pin_radius}/>
    if pin.label is some(label) {
      <text x={label.at.x} y={label.at.y}>{pin.party.name}</text>
    }
  </g>
}
