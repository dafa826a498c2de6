// The parts of the map that never change, and where on it each corner is.
import ../rules/buses { Line }
import ../rules/town { Corner, avenue_names, north_bridge, south_bridge, street_names, west_bank }

pub const width = 850
pub const height = 396
const block_width = 57
const block_height = 44
const river_width = 26
const road_width = 6

pub fn x_of(avenue: Int) -> Int {
  92 + avenue * block_width + if avenue > west_bank { river_width } else { 0 }
}

pub fn y_of(street: Int) -> Int { 38 + street * block_height }

pub fn points(corners: [Corner]) -> Text {
  corners.map(corner => "{x_of(corner.avenue)},{y_of(corner.street)}").join(" ")
}

pub view Streets() {
  <g class="streets">
    for avenue in 0..avenue_names.size - 1 if avenue != west_bank {
      for street in 0..street_names.size - 1 {
        <rect
          class="block"
          x={x_of(avenue) + road_width / 2}
          y={y_of(street) + road_width / 2}
          width={block_width - road_width}
          height={block_height - road_width}
          rx="4"
        />
      }
    }
    <River/>
    for line in Line.all {
      <polyline class="bus {line.name}" points={points(line.stops())}/>
      for i, stop in line.stops() key i {
        <circle class="stop {line.name}" cx={x_of(stop.avenue)} cy={y_of(stop.street)} r="3"/>
      }
    }
    for street, name in street_names key street { <text x="10" y={y_of(street) + 4}>{name}</text> }
    for avenue, name in avenue_names key avenue {
      <text x={x_of(avenue)} y={height - 14} text-anchor="middle">{name}</text>
    }
  </g>
}

view River() {
  west = x_of(west_bank)
  east = x_of(west_bank + 1)

  <path class="river" d="M{(west + east) / 2 + 4} -20 q-16 60 -4 110 t0 110 t0 110 t4 110"/>
  for street in [north_bridge, south_bridge] {
    <rect class="bridge" x={west} y={y_of(street) - 6} width={east - west} height="12" rx="2"/>
  }
}
