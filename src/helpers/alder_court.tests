// The building that most scenes take place in. Meg manages it, and lives elsewhere.
//
//   3 | Loft: Flo               | 3C: vacant
//   2 | 2A: Cy | 2B: Ann and Al | 2C: vacant
//   1 | 1A: Ed | 1B: Bo and Bea | 1C: vacant
//
// So Ann's neighbors are Flo above, Cy beside, and Bo and Bea below. Ed only touches at a corner.
import calls { Edit }
import server/scenarios { TestClient, anonymous, checkpoint }
import ../building
import ../floor_plan { Placement }
import ../residents
import ./accounts { brought_in, id_of, invited }
import ./steps { placed }

pub data Court {
  meg: TestClient,
  ann: TestClient,
  al: TestClient,
  bo: TestClient,
  bea: TestClient,
  cy: TestClient,
  ed: TestClient,
  flo: TestClient,
}

pub fn alder_court() -> Court {
  (meg, _) = invited("meg", :manager)
  meg.send(Server.floor_plan.add_floors(1, 2, 3, :letters))
  _ = meg.send(Server.floor_plan.add(placed("Loft", 3, 1, width: 2)))
  _ = meg.send(Server.floor_plan.add(placed("3C", 3, 3)))
  Court {
    ann: new_resident(meg, "Ann Okafor", "2B"),
    al: new_resident(meg, "Al Okafor", "2B"),
    bo: new_resident(meg, "Bo Lindqvist", "1B"),
    bea: new_resident(meg, "Bea Marchetti", "1B"),
    cy: new_resident(meg, "Cy Tanaka", "2A"),
    ed: new_resident(meg, "Ed Novak", "1A"),
    flo: new_resident(meg, "Flo Haddad", "Loft"),
    meg,
  }
}

// Unless it's given, their login is their first name.
pub fn new_resident(manager: TestClient, name: Str, label: Str, login: Str? = none) -> TestClient {
  first_name = name.cut(' ').0.lower_ascii()
  brought_in(manager, login else first_name, name, :resident, apartment_id(manager, label))
}

pub fn apartment_id(manager: TestClient, label: Str) -> Text {
  doors = manager.send(Server.building.doors())
  copy (doors.first_where(door => door.label == label) else panic("there's no such apartment")).id
}

pub fn Court.move_in(self, login: Str, label: Str) {
  @meg.send(Server.residents.move_in(apartment_id(@meg, label), id_of(@meg, login)))
}

pub fn Court.move_out(self, login: Str, label: Str) {
  @meg.send(Server.residents.move_out(apartment_id(@meg, label), id_of(@meg, login)))
}

// Renames, moves or resizes an apartment.
pub fn Court.rearrange(self, was: Placement, now: Placement) {
  _ = @meg.send(Server.floor_plan.change(apartment_id(@meg, was.label), Edit.of(was, now)))
}
