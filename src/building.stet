// The building as its residents see it.
import server/backend { User }
import ../share/geometry { Spot }
import ./access
import ./account
import ./state { Label, State }

pub data Resident { key id: Text, name: Text }
pub data Door { key id: Text, label: Label, spot: Spot, residents: List<Resident>, is_mine: Bool }

export query doors(user: User, db: State) -> List<Door> {
  access.floor_plan(db, user).map(((id, apartment)) => Door {
    id,
    label: apartment.label,
    spot: apartment.spot,
    residents: apartment.residents.map(it => Resident { id: it, name: account.name_of(db, it) }),
    is_mine: apartment.residents.has(user.id),
  })
}
