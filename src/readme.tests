// The meeting that README.md walks through, step by step. Change the two together.
import test_tabs { open_tab }
import server/scenarios { wait }
import ./account { sign_in_by_form }
import ./main { play }
import ./screens { expect_motion, four, pick, rows_in }

with scenarios, test_tabs

const register = """
  Anne Vidal; Mas des Oliviers
  Bruno Faure
  Claire Roux; Clos Roux
  Denis Blanc
  Flore Petit
  """

test "README.md's first meeting goes as it says" {
  set_time_limit(2m)
  play(() => {
    tab = open_tab("/")
    sign_in_by_form(tab, "admin", "a-password")

    tab.click("Growers")
    tab.click("Paste a list")
    tab.type("One grower to a line", register)
    tab.click("Add them all")
    expect tab.is_visible("5 members, with one vote each")

    tab.click("Meetings")
    tab.click("Plan a meeting")
    tab.type("Title", "Annual meeting")
    tab.type("Day", "2027-03-01")
    tab.type("Time", "18:00")
    tab.type("Quorum", "half")
    tab.type("Proxies that one person may carry", "1")
    tab.click("Announce it")

    for place, (grower, neighbors) in [("Flore", ["Denis"][..]), ("Bruno", ["Denis", "Anne"][..])] {
      tab.click("Requests")
      pick(tab, "Enter a paper form for", grower)
      for neighbor in neighbors { pick(tab, "Add a neighbor", neighbor) }
      tab.click("File the request")
      expect tab.is_visible("Number {place + 1} in the queue")
    }

    tab.click("Open the doors")
    tab.click("Open them")
    tab.click("Check in Denis Blanc")
    expect tab.is_visible("Denis Blanc now carries Flore Petit's vote.")
    expect tab.is_visible("1 more needed for a quorum")
    wait(1s)
    tab.click("Check in Anne Vidal")
    expect tab.is_visible("4 of 5 members represented") and tab.is_visible("Quorum reached")
    expect rows_in(tab, "main", 4) == [
      "Anne Vidal|In person|Bruno Faure|2",
      "Bruno Faure|Carried by Anne Vidal||",
      "Claire Roux|Not represented||",
      "Denis Blanc|In person|Flore Petit|2",
      "Flore Petit|Carried by Denis Blanc||",
    ]

    tab.click("Motions")
    tab.click("Add a motion")
    tab.type("Title", "New press")
    tab.type("Adopted by", "two_thirds")
    tab.type("Taken", "by_name")
    tab.click("Add to the agenda")
    tab.click("Open New press")
    tab.click("Freeze the roll")
    expect tab.is_visible("It needs 3 votes in favor, two thirds of the 4 on its roll.")

    tab.click("All of Denis Blanc's votes: For")
    tab.click("Anne Vidal's vote: For")
    tab.click("Bruno Faure's vote: Against")
    tab.click("Close the motion")
    tab.click("Close it")
    expect tab.is_visible("Adopted") and tab.is_visible("3 for, 1 against, 0 abstaining")

    tab.click("Hall screen")
    terms = "Two-thirds majority, by name. It needs 3 of the 4 votes on its roll."
    expect_motion(tab, ["New press", terms, "Adopted"], four(3, 1, 0, 0))

    tab.click("Back to the meeting")
    tab.click("Adjourn")
    tab.click("Adjourn it")
    expect tab.is_visible("This is the roll as it stood when the meeting was adjourned.")
  })
}
