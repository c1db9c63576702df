// The example in README.md, as it's written there.
import test_tabs { css }
import time
import server/scenarios
import ./helpers { first_owner, texts, wait_until }
import ./main { play }

test "the example in README.md reads the same at any time of day" with scenarios, test_tabs {
  play(() => {
    wait_until(each("06:00", "12:07", "17:59", "18:00", "23:59", "05:59"))
    is_day_in_utc = 6 <= time.time_of_day(Clock.now()).hour <= 17
    tab = first_owner().client.open_tab("/")
    tab.type("The kitchen's time zone", if is_day_in_utc { "UTC" } else { "Pacific/Auckland" })
    tab.press("tab")
    tab.click("Start tonight's list")
    expect texts(tab, ".unplaced h2") == ["13 jobs don't fit"]

    tab.click("People")
    for name in ["Ann", "Bo", "Cy"] {
      tab.type("Their name", name)
      tab.type("Their email", "{name.lower_ascii()}@example.com")
      tab.click("Invite")
    }

    tab.click("Tonight")
    for (name, leaves) in [("Ann", "22:30"), ("Bo", "23:00"), ("Cy", "23:15"), ("Owner", "23:30")] {
      tab.click("Add someone")
      tab.type("Who", name)
      tab.type("Leaves at", leaves)
      tab.click("Add to crew")
    }

    expect texts(tab, ".verdict")
      == ["Can go at 8:55 PM", "Can go at 9:45 PM", "Can go at 9:45 PM", "Can go at 9:50 PM"]

    tab.click("Preview sending Bo home")
    tab.type("Or at", "21:30")
    expect texts(tab, ".answer p, .lost li") == [
      "1 job would no longer fit.",
      "Mop the kitchen Everyone who stays late enough is busy. Stops fitting",
    ]

    tab.type("Or at", "22:00")
    expect texts(tab, ".answer p, .inherited h3, .inherited li div, .lost p") == [
      "Bo can be spared at 10:00 PM.",
      "Owner: Cover and chill toppings 10:00 PM to 10:20 PM · was Bo",
      "Cy: Run the last dishes 10:30 PM to 10:55 PM · was Bo",
      "Other jobs that would move",
      "Ann: Sanitize the line 10:05 PM to 10:20 PM · was Owner",
      "Cy: Count the register 10:15 PM to 10:30 PM · was Ann",
      "Ann: Wash peels and cutters 10:20 PM to 10:30 PM · was Cy",
      "Owner: Take out the trash 10:30 PM to 10:40 PM · was Cy",
      "Every job would still get done.",
    ]

    tab.click(css(".answer button"))
    expect tab.has_text(css("body"), "Bo can go home at 10:00")
    expect texts(tab, ".leaves")[1] == "Going home early, at 10:00 PM"
  })
}
