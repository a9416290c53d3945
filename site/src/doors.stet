// Who gets past what. Both views read the rules' own table, so they can't disagree with it.
import fields
import extra/data_table
import ./art/figures { Portrait }
import ./art/stonework { BarrierPicture }
import ./rules/creatures { Barrier, Species, can_pass }
import ./rules/pieces { Piece }
import ./words { listed }

fn passers(barrier: Barrier) -> List<Species> {
  Species.all.filter(species => can_pass(species, barrier))
}

fn who_passes(barrier: Barrier) -> Text {
  names = passers(barrier).map(species => "{species.plural}")
  if names.is_empty() { "nobody" } else { listed(names) }
}

// A line for each kind of opening in a piece, or for its wall if it has none.
pub view PieceNote(piece: Piece) {
  openings = piece.barriers().filter(barrier => barrier != :wall)

  <div class="piece-note muted">
    for barrier in if openings.is_empty() { piece.barriers() } else { openings } {
      <p>"A {barrier.label.lower_ascii()} lets {who_passes(barrier)} through."</p>
    }
  </div>
}

data DoorRow { barrier: Barrier, passers: Text }
DoorRow is fields.Fields

pub view DoorTable() {
  live columns = [
    data_table.column("barrier", "Barrier", sortable: false),
    data_table.column("passers", "Lets through", sortable: false, cell_class: "wrap"),
  ]
  live rows = Barrier.all.map(barrier => DoorRow { barrier, passers: who_passes(barrier) })
  live table = data_table.table(@rows, row => row.barrier.name, @columns)

  <data_table.Table table={@table} label="Who gets past what" cards={false} class="door-table">
    view cell(row, field) {
      <span class="entry">
        if field == "barrier" {
          <BarrierPicture barrier={row.barrier}/>{row.barrier.label}
        } else {
          for species in passers(row.barrier) { <Portrait species={species}/> }
          {row.passers}
        }
      </span>
    }
  </data_table.Table>
}
