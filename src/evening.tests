// What happens between people, and when the network or the server lets them down.
import calls { Edit, ExportCall }
import tasks
import test_tabs { css }
import server/scenarios { becomes_true, kill, start, wait }
import ../share/tally { Direction }
import ../share/terms { Terms }
import ./cooperative { Cooperative, carried_on, seen_meeting }
import ./hall
import ./journal
import ./links
import ./main { play }
import ./meetings
import ./motions
import ./people { invited }
import ./projector
import ./proxies
import ./screens { column }
import ./state { Wording }
import ./votes

with scenarios

fn journal_size(coop: Cooperative) -> Int {
  coop.secretary.send(Server.journal.page(coop.meeting, none)).entries.size
}

test "three growers race for a neighbor's last place, and the first in the queue gets it" {
  set_time_limit(2m)
  play(() => {
    coop = cooperative.in_session()
    coop.check_in(["Anne"])
    names = ["Bruno", "Claire", "Denis"]
    clients = names.map(name => coop.grower(name))
    simulate(only: [], () => {
      _ = tasks.map_index(3, i => clients[i].send(coop.first_filing(names[i], ["Anne"])))

      queue = coop.secretary.send(Server.proxies.queue(coop.meeting))
      expect queue.size == 3 and coop.carried() == ["{queue[0].name} by Anne"]
    })
  })
}

test "two secretaries check in the same person and open the same motion, and each happens once" {
  set_time_limit(2m)
  play(() => {
    coop = cooperative.with_quorum()
    desks = [copy coop.secretary, invited("clerk", :secretary).0]
    opening = Server.motions.open(coop.meeting, coop.seen_motion(coop.proposed("Accounts")))
    arriving = Server.hall.set_present(coop.meeting, coop.id("Flore"), true)
    entries = journal_size(coop)
    simulate(only: [], () => {
      replies = tasks.map_index(2, i => {
        _ = desks[i].send(arriving)
        desks[i].post_call(opening)
      })

      expect replies.count(reply => reply.status() == 200) == 1
      expect replies.count(reply => reply.contains("already been opened")) == 1
      expect journal_size(coop) == entries + 2
    })
  })
}

test "one secretary lowers the quorum as another opens the doors, and just one of them succeeds" {
  set_time_limit(2m)
  play(() => {
    coop = cooperative.planned()
    (clerk, seen) = (invited("clerk", :secretary).0, seen_meeting(coop.secretary, coop.meeting))
    var lowered = copy seen.value.details
    lowered.terms.quorum = :second_call
    lowering = Server.meetings.update(coop.meeting, Edit.of(seen.value.details, lowered))
    opening = Server.meetings.open_doors(seen)
    simulate(only: [], () => {
      replies = tasks.map_index(2, i => {
        if i == 0 { clerk.post_call(lowering) } else { coop.secretary.post_call(opening) }
      })

      meeting = coop.secretary.send(Server.meetings.one(coop.meeting))
      expect replies.count(reply => reply.status() == 200) == 1
      expect (meeting.stage, meeting.details.terms.quorum) is (:in_session, :half)
        | (:planned, :second_call)
    })
  })
}

test "links that race the opening of the doors come before it, or are journaled or refused" {
  set_time_limit(2m)
  play(() => {
    coop = cooperative.planned()
    ((clerk, clerks), (_, annes)) = (invited("clerk", :secretary), invited("anne"))
    opening = Server.meetings.open_doors(seen_meeting(coop.secretary, coop.meeting))
    simulate(only: [], () => {
      replies = tasks.map_index(3, i => match i {
        0 => clerk.post_call(Server.links.link(clerks, coop.id("Claire")))
        1 => clerk.post_call(opening)
        else => coop.secretary.post_call(Server.links.link(annes, coop.id("Anne")))
      })

      // The doors' entry is signed by whoever the clerk was as they opened.
      entries = coop.secretary.send(Server.journal.page(coop.meeting, none)).entries.reversed()
      expect entries[0].recorded_by == if replies[0].status() == 200 { "Claire" } else { "clerk" }
      expect replies[0].status() == 200 or replies[0].contains("their own account")
      expect replies[1].status() == 200 and replies[2].status() == 200
      expect entries[1..].map(entry => entry.event) is [] | [:account_linked("Anne")]
    })
  })
}

test "a motion doesn't open if the quorum leaves while the press is on its way" with test_tabs {
  play(() => {
    coop = cooperative.with_quorum()
    id = coop.proposed("Accounts")
    tab = coop.secretary.open_tab("/meetings/{coop.meeting}/motions")
    tab.click("Open Accounts")
    tab.set_network(:late_request(2s))
    tab.click("Freeze the roll")
    coop.check_out("Denis")
    wait(5s)
    expect tab.has_text(css("body"), "There's no quorum. It takes 3, and the hall has 1.")
    expect coop.seen_motion(id).value.opened is none
  })
}

test "a motion keeps its first roll if the reply is lost and the call is sent again"
    with test_tabs {
  play(() => {
    coop = cooperative.with_quorum()
    id = coop.proposed("Accounts")
    tab = coop.secretary.open_tab("/meetings/{coop.meeting}/motions")
    tab.click("Open Accounts")
    tab.set_network(each(:lost_reply(1), :repeat(5s)))
    tab.click("Freeze the roll")
    coop.check_in(["Flore"])
    wait(45s)
    expect carried_on(coop.roll_of(id)) == ["Flore by Denis"]
    expect tab.is_visible("Record the count")
  })
}

test "a double click at the door checks someone in once" with test_tabs {
  play(() => {
    coop = cooperative.in_session()
    tab = coop.secretary.open_tab("/meetings/{coop.meeting}/door")
    tab.double_click("Check in Anne")
    expect column(tab, 2)[0] == "In person" and journal_size(coop) == 2
  })
}

test "the queue, the hall and a frozen roll all outlast a restart" {
  play(() => {
    coop = cooperative.with_quorum()
    id = coop.opened("Accounts")
    frozen = coop.roll_of(id)
    kill()
    start([])
    coop.file("Bruno", ["Denis"])
    expect coop.carried() == ["Flore by Denis"] and coop.roll_of(id) == frozen
  })
}

test "a motion opens once, with its entry in the journal, even if the server or its disk fails" {
  set_time_limit(2m)
  play(() => {
    coop = cooperative.with_quorum()
    (id, entries) = (coop.proposed("Accounts"), journal_size(coop))
    opening = Server.motions.open(coop.meeting, coop.seen_motion(id))
    same_call = coop.secretary.with_header("idempotency-key", "opening")
    _ = simulate(() => same_call.post_call(opening))
    same_call.send(opening)
    expect carried_on(coop.roll_of(id)) == ["Flore by Denis"] and journal_size(coop) == entries + 1
  })
}

// ## Motions by name

test "holders vote as the secretary closes, and just the accepted votes count, even after a restart" {
  set_time_limit(2m)
  play(() => {
    coop = cooperative.numbered(6, Terms {})
    holders: List<Text> = ["1", "2", "3"]
    for number in 1..=3 { coop.file("{number + 3}", ["{number}"]) }
    coop.open_doors()
    coop.check_in_numbers(1, 3)
    (phones, id) = (holders.map(name => coop.grower(name)), coop.opened_by_name("Merger"))
    simulate(only: [], () => {
      // The first holder sends twice.
      senders = [0, 1, -1, 2, 0]
      replies = tasks.map_index(senders.size, at => {
        i = senders[at]
        if i < 0 {
          return coop.secretary.post_call(Server.votes.close(coop.meeting, id, 6))
        }

        phones[i].post_call(coop.casting(id, holders[i], [holders[i][..], "{i + 4}"], :in_favor))
      })

      expect replies[2].status() == 200
      expect replies.all(reply => reply.status() == 200 or reply.contains("has been closed"))
      counted = [0, 1, 2].map(i => any at in 0..senders.size {
        senders[at] == i and replies[at].status() == 200
      })

      kill()
      start([])
      expect coop.outcome(id).0 == 2 * counted.count(it => it)
      expect coop.poll(id, coop.secretary).lines.map(line => line.direction is not none)
        == counted + counted
    })
  })
}

test "an instruction that races the opening is either cast or refused" {
  set_time_limit(2m)
  play(() => {
    coop = cooperative.with_quorum()
    (flore, id) = (coop.grower("Flore"), coop.proposed_by_name("Merger"))
    (instructing, opening) = (
      coop.instructing(id, "Flore", :against),
      Server.motions.open(coop.meeting, coop.seen_motion(id)),
    )
    simulate(only: [], () => {
      replies = tasks.map_index(2, i => if i == 0 {
        flore.post_call(instructing)
      } else {
        coop.secretary.post_call(opening)
      })

      expected = if replies[0].status() == 200 { "Flore against instruction" } else { "Flore" }
      expect coop.votes_seen(id, flore) == [expected]
    })
  })
}

test "an instruction races a rewording, and just one of them succeeds" {
  set_time_limit(2m)
  play(() => {
    coop = cooperative.planned()
    (flore, id) = (coop.grower("Flore"), coop.proposed_by_name("Merger"))
    (instructing, was) =
      (coop.instructing(id, "Flore", :against), coop.seen_motion(id).value.wording)
    rewording =
      Server.motions.reword(coop.meeting, id, 0, Edit.of(was, Wording { ..was, text: "" }))
    simulate(only: [], () => {
      replies = tasks.map_index(2, i => if i == 0 {
        flore.post_call(instructing)
      } else {
        coop.secretary.post_call(rewording)
      })

      expect replies.count(reply => reply.status() == 200) == 1
      expect coop.instructions_seen(id, flore).size
        == Int(coop.seen_motion(id).value.wording == was)
    })
  })
}

test "a correction is saved once, with its count and its entry, even if the server or its disk fails" {
  set_time_limit(2m)
  play(() => {
    coop = cooperative.with_quorum()
    id = coop.opened_by_name("Merger")
    coop.close(id)
    entries = journal_size(coop)
    correcting = Server.votes.correct(
      coop.meeting,
      id,
      coop.id("Flore"),
      Edit.of(none, some(Direction.in_favor)),
    )
    same_call = coop.secretary.with_header("idempotency-key", "correcting")
    _ = simulate(() => same_call.post_call(correcting))
    _ = same_call.send(correcting)
    expect coop.outcome(id) == (1, 0, 0, true) and journal_size(coop) == entries + 1
  })
}

// ## The hall screen

test "a hall screen that's read as a vote races the closing has a turnout or the final count" {
  set_time_limit(2m)
  play(() => {
    coop = cooperative.with_quorum()
    (anne, flore, id) = (coop.grower("Anne"), coop.grower("Flore"), coop.opened_by_name("Merger"))
    simulate(only: [], () => {
      walls = tasks.map_index(3, i => {
        if i == 0 {
          _ = anne.post_call(coop.casting(id, "Anne", ["Anne"], :in_favor))
        }

        if i == 1 { coop.secretary.send(Server.votes.close(coop.meeting, id, 3)) }
        flore.send(Server.projector.screen(coop.meeting))
      })

      closed = coop.seen_motion(id).value
      for wall in walls {
        if wall.cast is none {
          expect wall.motion == closed
        } else {
          expect wall.motion?.tally is none
        }
      }
    })
  })
}

test "a hall screen catches up by itself after the server has been down" with test_tabs {
  play(() => {
    coop = cooperative.with_quorum()
    wall = coop.grower("Flore").open_tab("/meetings/{coop.meeting}/hall")
    kill()
    wait(2m)
    expect wall.screen().contains("up to date")
    start([])
    coop.check_in(["Bruno"])
    expect becomes_true(1m, () => wall.is_visible("4 of 6 members represented"))
    expect not wall.screen().contains("up to date")
  })
}
