import tasks
import test_tabs { css }
import server/scenarios { TestClient }
import ./account { signed_in }
import ./helpers { clerk, reporting, send_tally, slot, this_shift }
import ./main { play }
import ./people { id_of }

with scenarios

fn anns_tally(admin: TestClient, count: Count) -> Seen<SeenTally> {
  shift = slot(admin, this_shift).shift.starts
  Seen.of(SeenTally { shift, clerk_id: id_of(admin, "ann"), stage_id: 1, count })
}

test "a clerk is told why their tally was struck, and can report again" with test_tabs {
  play(() => {
    (ann, admin) = (clerk("ann", 1), signed_in("admin"))
    send_tally(ann, this_shift, 5000)
    admin.send(Server.strikes.strike(anns_tally(admin, 5000), "One zero too many"))
    expect slot(ann, this_shift).stage_total is none and slot(admin, this_shift).strike is none
    expect ann.open_tab("/report").texts(css(".strike"))
      == ["Admin struck your tally of 5,000: One zero too many"]

    send_tally(ann, this_shift, 500)
    expect slot(ann, this_shift).strike is none
  })
}

test "a clerk can't strike a tally, and nobody strikes one that has since been corrected" {
  play(() => {
    (ann, bo, admin) = (clerk("ann", 1), clerk("bo", 1), signed_in("admin"))
    send_tally(ann, this_shift, 5000)
    striking = Server.strikes.strike(anns_tally(admin, 5000), "Too many")
    expect bo.send(striking) fails e and e.kind is :forbidden

    send_tally(ann, this_shift, 500)
    expect admin.send(striking) fails e and e.code == "changed_elsewhere"
    admin.send(Server.strikes.strike(anns_tally(admin, 500), "Wrong shift"))
    expect admin.send(striking) fails e and e.message == "That tally has already been removed."
  })
}

test "when a strike meets a correction, just one of them happens" {
  play(() => {
    (ann, admin) = (clerk("ann", 1), signed_in("admin"))
    send_tally(ann, this_shift, 5000)
    correcting = reporting(ann, this_shift, 500)
    striking = Server.strikes.strike(anns_tally(admin, 5000), "Too many")
    statuses = simulate(only: [], () => tasks.map_index(2, i => {
      if i == 0 { ann.post_call(correcting).status() } else { admin.post_call(striking).status() }
    }))

    expect statuses.sorted() == [200, 400]
    left = slot(ann, this_shift)
    expect left.stage_total == if statuses[0] == 200 { some(500) } else { none }
    expect (left.strike is none) == (statuses[0] == 200)
  })
}
