// What's already on record, in data that earlier releases saved.
import test_tabs { css }
import server/scenarios { wait }
import ../share/terms { Terms }
import ./account { signed_in }
import ./cooperative { Cooperative, enrolled, linked }
import ./growers
import ./main { play_on }
import ./meetings
import ./motions
import ./scenes { expect_denis_and_elise, take_on_screens }
import ./screens { expect_motion, four }
import ./state { MeetingDetails }

with scenarios

// A build of commit 462d0a4 saved this, with ten growers and two meetings:
// - "Winter meeting" is adjourned. Its terms were changed in session, Luc Roux moved his vote from
//   an account named "Admin", and the two-thirds motion "Merger" was counted 4, 2, 4.
// - "Distant meeting" is for a day in 2999, and is in session with six in the hall. Of its
//   two-thirds motions, "Loan" is open and "Sale" is still to come.
const winter = embed "old_data/winter/"

// A build of commit ca31ca8 saved this, before motions were taken by name. Its "January meeting" is
// in session, with seven growers and six votes on the roll. "Accounts" is counted, "Loan" is open
// and "New press" is drafted.
const january = embed "old_data/january/"

// A build of commit 34b2459 saved this. Its register has two spellings of one EARL, and a name and
// an estate with a line break. At its adjourned "Press meeting", Denis carried Flore and Bruno, and
// Élise instructed against "New press". They were then renamed Paul and Hugo.
const renamed = embed "old_data/renamed/"

// A scene can't check a real password's hash, so it signs in as the admin that its start adds.
fn play_at(saved: [(Str, [u8])], title: Str, scene: fn(Cooperative)) {
  paths = saved.map(file => Text("data/{file.0}"))
  play_on(List.filled_by(saved.size, at => (paths[at][..], saved[at].1)), () => {
    secretary = signed_in("admin")
    meeting = secretary.send(Server.meetings.list()).first_where(it => it.details.title == title)
    scene(cooperative.at_meeting(secretary, meeting?.id else panic("no such meeting")))
  })
}

const old_rule = "Its majority is of the votes for and against, as was the rule when it opened."

test "an adjourned meeting keeps its result, its roll and its journal" with test_tabs {
  play_at(winter, "Winter meeting", coop => {
    tab = coop.secretary.open_tab("/meetings/{coop.meeting}/motions")
    expect tab.texts(css(".agenda .badge")) == ["Adopted"]
    tab.click("Merger")
    expect tab.is_visible("Adopted") and tab.is_visible("4 for, 2 against, 4 abstaining")
    expect tab.is_visible(old_rule)
    expect tab.is_visible("10 of 10 members represented") and tab.is_visible("Carried by Anne")

    tab.click("Journal")
    expect tab.count(css(".journal li")) == 15
    expect tab.is_visible("The limit is now 1, and the quorum is a third of the members")
    expect tab.is_visible("Luc Roux's request changed")
    expect tab.texts(css(".journal small")).all(it => it.ends_with("recorded by Admin"))
  })
}

test "a meeting whose doors opened on the wrong day can still be run, on the terms that it has" {
  play_at(winter, "Distant meeting", coop => {
    agenda = coop.secretary.send(Server.motions.list(coop.meeting))
    expect coop.set_terms(Terms { quorum: :second_call }) fails e and e.code == "doors_opened"
    coop.set_details(MeetingDetails { ..coop.details(), place: "The cellar" })
    coop.count(agenda[0].id, 2, 1)
    coop.check_in(["Gilles"])
    coop.open(agenda[1].id)
    coop.count(agenda[1].id, 5, 2)
    coop.adjourn()
    expect coop.secretary.send(Server.meetings.one(coop.meeting)).stage is :adjourned
  })
}

test "a motion that was open keeps the old rule, and one that was only drafted gets the new"
    with test_tabs {
  play_at(winter, "Distant meeting", coop => {
    agenda = coop.secretary.send(Server.motions.list(coop.meeting))
    (tab, loan, sale) = (coop.secretary.open_tab("/"), agenda[0].id, agenda[1].id)
    coop.count(loan, 3, 2)
    expect coop.result_shown(tab, loan) == "Rejected"
    coop.count(loan, 2, 1)
    expect coop.result_shown(tab, loan) == "Adopted" and tab.is_visible(old_rule)

    coop.open(sale)
    coop.count(sale, 2, 1)
    expect coop.result_shown(tab, sale) == "Rejected" and not tab.is_visible(old_rule)
    expect tab.has_text(css(".motion"), "It needs 4 votes")
  })
}

test "saved motions are by show of hands, and a drafted one can be changed to by name"
    with test_tabs {
  set_time_limit(2m)
  play_at(january, "January meeting", coop => {
    agenda = coop.secretary.send(Server.motions.list(coop.meeting))
    (tab, accounts, loan) = (coop.secretary.open_tab("/"), agenda[0].id, agenda[1].id)
    expect coop.result_shown(tab, accounts) == "Adopted"
    expect tab.is_visible("3 for, 2 against, 1 abstaining")
    expect agenda.all(motion => motion.wording.method is :show_of_hands)
    expect coop.secretary.send(coop.casting(loan, "Anne", ["Anne"], :against)) fails e
      and e.message == "This motion is taken by show of hands."
    coop.count(loan, 2, 4)
    expect coop.result_shown(tab, loan) == "Rejected"
    take_on_screens(coop, agenda[2].id)
  })
}

test "the hall screen shows a motion that an earlier release opened, by the rule that it had"
    with test_tabs {
  play_at(winter, "Winter meeting", coop => {
    wall = coop.secretary.open_tab("/meetings/{coop.meeting}/hall")
    terms = "Two-thirds majority. It has 10 votes on its roll, and goes by those for and against."
    expect_motion(wall, ["Merger", terms, "Adopted"], four(4, 2, 4, 0))
    expect wall.is_visible("10 of 10 members represented")
  })
}

test "under the old rule, abstentions alone reject a motion, and one vote for adopts it"
    with test_tabs {
  play_at(winter, "Distant meeting", coop => {
    loan = coop.secretary.send(Server.motions.list(coop.meeting))[0].id
    desk = coop.secretary.open_tab("/")
    wall = coop.secretary.open_tab("/meetings/{coop.meeting}/hall")
    terms = "Two-thirds majority. It has 6 votes on its roll, and goes by those for and against."
    coop.count(loan, 0, 0, abstaining: 6)
    expect coop.result_shown(desk, loan) == "Rejected"
    expect_motion(wall, ["Loan", terms, "Rejected"], four(0, 0, 6, 0))

    coop.count(loan, 1, 0, abstaining: 5)
    expect coop.result_shown(desk, loan) == "Adopted"
    expect_motion(wall, ["Loan", terms, "Adopted"], four(1, 0, 5, 0))
  })
}

test "growers whose names would now be refused stay, and can be edited, linked and struck off"
    with test_tabs {
  play_at(renamed, "Press meeting", coop => {
    expect enrolled(coop.secretary, "EARL Vidal-Roux") fails e
      and e.message.contains("is already on the register")
    expect coop.rename("EARL Vidal – Roux", "EARL Vidal-Roux") fails e and e.kind is :invalid

    tab = coop.secretary.open_tab("/growers")
    expect tab.is_visible("11 members, with one vote each")
    for at, name in ["EARL Vidal - Roux", "EARL Vidal – Roux", "A\nB"] {
      tab.click("More for {name.replace("\n", " ")}")
      tab.click("Edit")
      tab.type("Their estate or village", "Mas {at}")
      tab.click("Save")
      _ = linked(coop.secretary, "grower{at}", coop.id(name))
      coop.secretary.send(Server.growers.end_membership(coop.id(name)))

      saved = coop.secretary.send(Server.growers.list()).first_where(it => it.id == coop.id(name))
      expect saved is some(grower)
        and grower.has_account
        and not grower.is_member
        and grower.details.name == name
        and grower.details.estate == "Mas {at}"
      wait(2s)
    }

    tab.click("More for Luc Faure")
    tab.click("Edit")
    tab.type("Full name", "Luc Faure fils")
    tab.click("Save")
    expect coop.secretary.send(Server.growers.list())
      .any(it => it.details.name == "Luc Faure fils" and it.details.estate == "Les Pins\nVinsobres")
  })
}

test "a meeting that was adjourned before a renaming keeps its record, and has the old names"
    with test_tabs {
  play_at(renamed, "Press meeting", coop => {
    id = coop.secretary.send(Server.motions.list(coop.meeting))[0].id
    expect coop.outcome(id) == (0, 1, 0, false) and coop.events().size == 7
    expect coop.carried() == ["Bruno by Denis", "Élise by Anne", "Flore by Denis"]
    expect_denis_and_elise(coop)
  })
}
