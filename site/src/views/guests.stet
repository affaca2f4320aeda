// A table of everyone who came today.
import fields
import extra/data_table { DataTable, column }
import ../diary
import ../rules/day { Day }
import ../state/following
import ../wording { clock, lira }

pub data Guest {
  id: Int,
  name: Text,
  kind: Text,
  arrived: Text,
  fate: Text,
  reason: Text,
  wow: Int,
  spent: Int,
}

pub Guest is fields.Fields

fn guests_of(day: Day) -> List<Guest> {
  List.filled_by(day.visitors.size, id => {
    visitor = day.visitors[id]
    Guest {
      id,
      name: visitor.person.name,
      kind: diary.kind_of(visitor.person),
      arrived: clock(visitor.person.arrives),
      fate: visitor.outcome.fate.title,
      reason: visitor.outcome.reason,
      wow: visitor.delight,
      spent: visitor.spent(),
    }
  })
}

fn watch(guest: Guest) {
  following.replay_visit(guest.id)
  Window.scroll_into_view("stage")
}

pub view Guests(day: Day) {
  live columns = [
    column("name", "Name"),
    column("kind", "Who", filter: true),
    column("arrived", "Came"),
    column("fate", "Outcome", filter: true),
    column("reason", "Why"),
    column("wow", "Wow"),
    column("spent", "Spent"),
  ]
  live table = data_table.table(guests_of(day), guest => "{guest.id}", @columns)

  <section class="panel guests">
    <h2>"Everyone who came"</h2>
    <DataTable table={@table} label="Visitors">
      view cell(guest, field) {
        match field {
          "name" => <button class="link" aria-label="Follow {guest.name}" on.click={watch(guest)}>
            {guest.name}
          </button>
          "spent" => "{lira(guest.spent)}"
          else => "{@table.cell_text(guest, field)}"
        }
      }
    </DataTable>
  </section>
}
