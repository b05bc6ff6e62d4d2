import test_tabs { css }
import server/scenarios
import ./account { signed_in }
import ./main { play }

with scenarios

test "a coordinator sets the hours, and is told which are refused" with test_tabs {
  play(() => {
    tab = signed_in("admin").open_tab("/")
    tab.click("Timetable")
    expect tab.is_visible("Slots of 10 minutes from 9:00, with no break.")
    for step in ["Change the hours", "Have a break"] { tab.click(step) }
    for (field, wrong, reason, right) in [
      ("Start", "1 pm", "24-hour clock, such as", "13:00"),
      ("Minutes in a slot", "4", "Choose from 5 to 60 minutes.", "5"),
      ("Minutes in a slot", "61", "Choose from 5 to 60 minutes.", "60"),
      ("Minutes in the break", "4", "Choose from 5 to 120 minutes.", "5"),
      ("Minutes in the break", "121", "Choose from 5 to 120 minutes.", "120"),
    ] {
      tab.type("Start of the break", "14:30")
      tab.type(field, wrong)
      tab.click("Save")
      expect tab.has_text(css("form"), reason)
      tab.type(field, right)
    }

    tab.click("Save")
    expect tab.is_visible("Slots of 60 minutes from 13:00, with a break from 14:30 to 16:30.")
    for step in ["Change the hours", "Have a break", "Save"] { tab.click(step) }
    expect tab.is_visible("Slots of 60 minutes from 13:00, with no break.")
  })
}
