// What happens between people, and when the network or the server lets them down.
import calls { Edit, ExportCall }
import tasks
import test_tabs { css }
import server/scenarios { kill, start, wait }
import ./cooperative { Cooperative, carried_on, column }
import ./hall
import ./journal
import ./main { play }
import ./meetings { seen_meeting }
import ./motions
import ./people { invited }
import ./proxies

with scenarios

fn journal_size(coop: Cooperative) -> Int {
  coop.secretary.send(Server.journal.page(coop.meeting, none)).entries.size
}

test "three growers race for a neighbor's last place, and the first in the queue gets it" {
  set_time_limit(2m)
  play(() => {
    coop = cooperative.in_session()
    coop.check_in(["Anne"])
    names = ["Bruno", "Claire", "Denis"]
    clients = names.map(name => coop.grower(name))
    simulate(only: [], () => {
      _ = tasks.map_index(3, i => clients[i].send(coop.first_filing(names[i], ["Anne"])))

      queue = coop.secretary.send(Server.proxies.queue(coop.meeting))
      expect queue.size == 3 and coop.carried() == ["{queue[0].name} by Anne"]
    })
  })
}

test "two secretaries check in the same person and open the same motion, and each happens once" {
  set_time_limit(2m)
  play(() => {
    coop = cooperative.with_quorum()
    desks = [copy coop.secretary, invited("clerk", :secretary).0]
    opening = Server.motions.open(coop.meeting, coop.seen_motion(coop.proposed("Accounts")))
    arriving = Server.hall.set_present(coop.meeting, coop.id("Flore"), true)
    entries = journal_size(coop)
    simulate(only: [], () => {
      replies = tasks.map_index(2, i => {
        _ = desks[i].send(arriving)
        desks[i].post_call(opening)
      })

      expect replies.count(reply => reply.status() == 200) == 1
      expect replies.count(reply => reply.contains("already been opened")) == 1
      expect journal_size(coop) == entries + 2
    })
  })
}

test "one secretary lowers the quorum as another opens the doors, and just one of them succeeds" {
  set_time_limit(2m)
  play(() => {
    coop = cooperative.planned()
    (clerk, seen) = (invited("clerk", :secretary).0, seen_meeting(coop.secretary, coop.meeting))
    var lowered = copy seen.value.details
    lowered.terms.quorum = :second_call
    lowering = Server.meetings.update(coop.meeting, Edit.of(seen.value.details, lowered))
    opening = Server.meetings.open_doors(seen)
    simulate(only: [], () => {
      replies = tasks.map_index(2, i => {
        if i == 0 { clerk.post_call(lowering) } else { coop.secretary.post_call(opening) }
      })

      meeting = coop.secretary.send(Server.meetings.one(coop.meeting))
      expect replies.count(reply => reply.status() == 200) == 1
      expect (meeting.stage, meeting.details.terms.quorum) is (:in_session, :half)
        | (:planned, :second_call)
    })
  })
}

test "a motion doesn't open if the quorum leaves while the press is on its way" with test_tabs {
  play(() => {
    coop = cooperative.with_quorum()
    id = coop.proposed("Accounts")
    tab = coop.secretary.open_tab("/meetings/{coop.meeting}/motions")
    tab.click("Open Accounts")
    tab.set_network(:late_request(2s))
    tab.click("Freeze the roll")
    coop.check_out("Denis")
    wait(5s)
    expect tab.has_text(css("body"), "There's no quorum. It takes 3, and the hall has 1.")
    expect coop.seen_motion(id).value.opened is none
  })
}

test "a motion keeps its first roll if the reply is lost and the call is sent again"
    with test_tabs {
  play(() => {
    coop = cooperative.with_quorum()
    id = coop.proposed("Accounts")
    tab = coop.secretary.open_tab("/meetings/{coop.meeting}/motions")
    tab.click("Open Accounts")
    tab.set_network(each(:lost_reply(1), :repeat(5s)))
    tab.click("Freeze the roll")
    coop.check_in(["Flore"])
    wait(45s)
    expect carried_on(coop.roll_of(id)) == ["Flore by Denis"]
    expect tab.is_visible("Record the count")
  })
}

test "a double click at the door checks someone in once" with test_tabs {
  play(() => {
    coop = cooperative.in_session()
    tab = coop.secretary.open_tab("/meetings/{coop.meeting}/door")
    tab.double_click("Check in Anne")
    expect column(tab, 2)[0] == "In person" and journal_size(coop) == 2
  })
}

test "the queue, the hall and a frozen roll all outlast a restart" {
  play(() => {
    coop = cooperative.with_quorum()
    id = coop.opened("Accounts")
    frozen = coop.roll_of(id)
    kill()
    start([])
    coop.file("Bruno", ["Denis"])
    expect coop.carried() == ["Flore by Denis"] and coop.roll_of(id) == frozen
  })
}

test "a motion opens once, with its entry in the journal, even if the server or its disk fails" {
  set_time_limit(2m)
  play(() => {
    coop = cooperative.with_quorum()
    (id, entries) = (coop.proposed("Accounts"), journal_size(coop))
    opening = Server.motions.open(coop.meeting, coop.seen_motion(id))
    same_call = coop.secretary.with_header("idempotency-key", "opening")
    _ = simulate(() => same_call.post_call(opening))
    same_call.send(opening)
    expect carried_on(coop.roll_of(id)) == ["Flore by Denis"] and journal_size(coop) == entries + 1
  })
}
