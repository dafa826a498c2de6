// The town at night. A place that's still in play has its light on.
import extra/zoomable { Zoomable }
import ../rules/buses { Line }
import ../rules/directory { PlaceId }
import ../rules/town { Corner }
import ../rules/travel { Route }
import ../tonight
import ./streets { Streets, points, x_of, y_of }

type Light = ours | theirs | current | lit | unlit | refuge

live route = match tonight.step {
  some(:call(call)) => some(call.trip.route)
  else => tonight.handout?.first.trip.route
}

live caller_at = tonight.arrival?.caller?.at

fn light_of(place: PlaceId) -> Light {
  if @caller_at == place { return :theirs }
  if tonight.step?.place() == place { return :current }
  if tonight.board.in_play.any(row => row.place == place) { :lit } else { :unlit }
}

// Its number in the order of calls, once there is an order.
fn mark_of(place: PlaceId) -> Text {
  at = tonight.board.in_play.find_where(row => row.place == place and row.call is not none)
  "{(at else return "") + 1}"
}

pub view TownMap() {
  <figure class="panel map">
    <Zoomable label="Map of Port Alder" most={4.0}>
      <svg
        viewBox="0 0 {streets.width} {streets.height}"
        role="img"
        aria-label="The shelters of Port Alder"
      >
        <Streets/>
        if tonight.handout?.fallback is some(second) {
          <g class="route fallback"><RouteLine way={second.trip.route}/></g>
        }
        if @route is some(way) { <g class="route first"><RouteLine way={way}/></g> }
        <Pin at={directory.warming_room} name="Warming room" light={:refuge}/>
        for place in directory.places key place.id {
          <Pin
            at={place.corner}
            name={if @caller_at == place.id { "They are here" } else { place.short_name }}
            light={light_of(place.id)}
            mark={mark_of(place.id)}
          />
        }
        <Pin at={directory.home} name="You are here" light={:ours}/>
      </svg>
    </Zoomable>
    <figcaption class="muted">
      <span>"Port Alder, a made-up town"</span>
      for line in Line.all { <span class="key {line.name}">"Bus {line.number}"</span> }
      if tonight.handout?.fallback is not none { <span class="key second">"Fallback"</span> }
    </figcaption>
  </figure>
}

view RouteLine(way: Route) {
  match way {
    :walk(path) => <polyline class="walked" points={points(path.corners())}/>
    :taxi(path) | :drive(path) => <polyline points={points(path.corners())}/>
    :bus(to_stop, ride, from_stop) => {
      <polyline class="walked" points={points(to_stop.corners())}/>
      <polyline points={points(ride.corners())}/>
      <polyline class="walked" points={points(from_stop.corners())}/>
    }
  }
}

view Pin(at: Corner, name: Str, light: Light, mark: Str = "") {
  <g class="pin {light.name}" transform="translate({x_of(at.avenue)} {y_of(at.street)})">
    <circle class="glow" r="17"/>
    <path class="house" d="M-9 9V-3L0 -11L9 -3V9z"/>
    <text class="mark" y="6">{mark}</text>
    <text class="name" y="-17">{name}</text>
  </g>
}
