// What the scenes share: a studio with a manager, two members and a contest.
import time
import server/scenarios { TestClient }
import ../share/contest { Details }
import ../share/bowl { BowlId }
import ./contests
import ./entries
import ./people { invited }

pub fn spring() -> Details {
  Details { title: "Spring Throwdown", day: time.Date.parse("2027-03-01") else never }
}

// Meg is the manager, and `id` is the contest's.
pub data Studio {
  id: Text,
  meg: TestClient,
  meg_id: Text,
  ann: TestClient,
  ann_id: Text,
  bo: TestClient,
  bo_id: Text,
}

pub fn planned() -> Studio {
  (meg, meg_id) = invited("meg", :manager)
  ((ann, ann_id), (bo, bo_id)) = (invited("ann"), invited("bo"))
  id = meg.send(Server.contests.plan(spring()))
  Studio { id, meg, meg_id, ann, ann_id, bo, bo_id }
}

// Ann and Bo have entered, and the hour has just begun.
pub fn throwing() -> Studio {
  studio = planned()
  studio.ann.send(Server.entries.enter(studio.id))
  studio.bo.send(Server.entries.enter(studio.id))
  studio.meg.send(Server.contests.start(studio.id))
  studio
}

pub fn Studio.address(self) -> Text { "/contests/{@id}" }

pub fn Studio.anns(self, number: Int) -> BowlId {
  BowlId { contest_id: @id, potter_id: @ann_id, number }
}
