// The people and the job that most scenes begin with. A scene starts just after 9:00 AM, UTC.
import server/scenarios { TestClient }
import ./account { signed_in }
import ./job { Details }
import ./jobs
import ./people { invited }

pub data Dig {
  id: Text,
  details: Details,
  boss: TestClient,
  plumber: TestClient,
  owner: TestClient,
  tenant: TestClient,
}

// Pete digs at a house that Olga owns and Tom rents.
pub fn open_dig(zone: Str = "UTC") -> Dig {
  (plumber, plumber_id) = invited("Pete", :plumber)
  ((owner, owner_id), (tenant, tenant_id)) = (invited("Olga"), invited("Tom"))
  details = Details { address: "14 Alder Street", plumber_id, owner_id, tenant_id }
  id = plumber.send(Server.jobs.open(zone, details))
  Dig { id, details, boss: signed_in("admin"), plumber, owner, tenant }
}
