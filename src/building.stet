// The building as its residents see it, and its settings.
import calls { Edit }
import tzdata
import server/backend { Staff, User }
import ../share/geometry { Spot }
import ../share/subject { Title }
import ./access
import ./account
import ./state { Building, Label, State }
import ./terms

pub data Resident { key id: Text, name: Text }
pub data Door { key id: Text, label: Label, spot: Spot, residents: List<Resident>, is_mine: Bool }

export query doors(user: User, db: State) -> List<Door> {
  claim succeeds == (terms.manages(user) or terms.is_resident(db, user.id))

  access.floor_plan(db, user).map(((id, apartment)) => Door {
    id,
    label: apartment.label,
    spot: apartment.spot,
    residents: apartment.residents.map(it => Resident { id: it, name: account.name_of(db, it) }),
    is_mine: apartment.residents.has(user.id),
  })
}

// ## Settings

// `zone` is none while the form's field is blank.
pub data Settings { name: Title, zone: Text? }

fn Settings.new(building: Building) -> Settings {
  Settings { name: building.name, zone: building.zone }
}

export query settings(user: User, db: State) -> Settings {
  claim succeeds == (terms.manages(user) or terms.is_resident(db, user.id))

  access.check_belongs(db, user)
  Settings(db.building)
}

export query zones(_: Staff) -> List<Text> { tzdata.names() }

export mutation change_settings(_: Staff, edit db: State, edited: Edit<Settings>) -> Settings {
  entered = edited.over(Settings(db.building))
  zone = entered.zone else ""
  if tzdata.load(zone) is none { fail calls.invalid("Choose a time zone from the list.") }
  db.building = Building { name: entered.name, zone }
  Settings(db.building)
}
