// The whole directory, with what each place has said tonight.
import fields
import extra/data_table { DataTable }
import ../rules/directory { Place, PlaceId }
import ../rules/night { Minute, time_text }
import ../rules/wording
import ../tonight

data Listing {
  id: PlaceId,
  name: Text,
  address: Text,
  closes: Minute,
  pets: Text,
  children: Text,
  rules: Text,
  free: Int?,
  held: Int,
}

Listing is fields.Fields

fn listing_of(place: Place) -> Listing {
  Listing {
    id: place.id,
    name: place.name,
    address: "{place.corner.text()} · {place.phone}",
    closes: place.closes,
    pets: if place.takes_pets { "Yes" } else { "No" },
    children: match place.children {
      :not_taken => "No"
      :welcome => "Yes"
      :required => "Families only"
    },
    rules: wording.rules_text(place.needs) else "None",
    free: tonight.ledger.free(place.id),
    held: tonight.ledger.held(place.id),
  }
}

pub view Listings() {
  live columns = [
    data_table.column("name", "Place", width: 250, also_shows: ["address"]),
    data_table.column("closes", "Intake closes", width: 160, searchable: false),
    data_table.column("pets", "Pets", filter: true, width: 125, searchable: false),
    data_table.column("children", "Children", filter: true, width: 130, searchable: false),
    data_table.column("rules", "Other rules"),
    data_table.column("free", "Beds free", numeric: true, searchable: false),
    data_table.column("held", "Held for us", width: 120, numeric: true, searchable: false),
  ]
  live rows = directory.places.map(place => listing_of(place))
  live table =
    data_table.table(@rows, row => row.id.name, @columns, default_sort: "closes", is_paged: false)

  <main class="flow">
    <hgroup>
      <h1>"Directory"</h1>
      <p>"Every place here is made up, and so is its number. Don't use it to find a real bed."</p>
    </hgroup>
    <DataTable table={@table} label="Shelters">
      view cell(row, field) {
        match field {
          "name" => <div class="place">
            <strong>{row.name}</strong><small class="muted">{row.address}</small>
          </div>
          "closes" => if tonight.now < row.closes {
            {time_text(row.closes)}
          } else {
            <span class="muted">"Closed at {time_text(row.closes)}"</span>
          }
          "rules" => <span class="wraps">{row.rules}</span>
          "free" => <span class="wraps" class.muted={row.free is none}>
            {wording.news(tonight.ledger, row.id) else "Not known"}
          </span>
          else => "{@table.cell_text(row, field)}"
        }
      }
    </DataTable>
  </main>
}
