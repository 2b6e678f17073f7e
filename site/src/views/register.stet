// A table of every limb in the yard.
import fields
import extra/data_table { DataTable }
import ../art/limbs { LimbIcon }
import ../game
import ../reading
import ../rules/biography
import ../rules/cast { Mood }
import ../rules/troupe { LimbId }
import ./marks { MoodBadge }

data Row {
  id: LimbId,
  name: Text,
  kind: Text,
  wearer: Text,
  mood: Mood,
  digging: Int,
  climbing: Int,
  drumming: Int,
  wearers: Int,
}

Row is fields.Fields

fn row_for(id: LimbId) -> Row {
  limb = game.yard.troupe.limbs[id]
  Row {
    id,
    name: limb.name.title(),
    kind: limb.kind().noun,
    wearer: game.yard.troupe.wearer(id).title,
    mood: limb.mood(),
    digging: limb.practice(:dig),
    climbing: limb.practice(:climb),
    drumming: limb.practice(:drum),
    wearers: biography.wearers(limb).size,
  }
}

pub view Register() {
  live columns = [
    data_table.column("name", "Limb"),
    data_table.column("kind", "Kind"),
    data_table.column("wearer", "Worn by", filter: true),
    data_table.column("mood", "Mood", filter: true),
    data_table.column("digging", "Digging", numeric: true),
    data_table.column("climbing", "Climbing", numeric: true),
    data_table.column("drumming", "Drumming", numeric: true),
    data_table.column("wearers", "Wearers so far", numeric: true),
  ]
  live rows = List.filled_by(game.yard.troupe.limbs.size, id => row_for(id))
  live table = data_table.table(@rows, row => row.name, @columns)

  <DataTable table={@table} label="Every limb">
    view cell(row, field) {
      match field {
        "name" => <NameCell id={row.id}/>
        "mood" => <MoodBadge mood={row.mood}/>
        else => "{@table.cell_text(row, field)}"
      }
    }
  </DataTable>
}

view NameCell(id: LimbId) {
  live limb = game.yard.troupe.limbs[id]

  <button class="link limb-name" on.click={reading.open(@limb.name)}>
    <LimbIcon limb={@limb} lender={game.yard.lender_of(id)}/>
    {@limb.name.title()}
  </button>
}
