// The example in README.md, step by step.
import test_tabs { css, open_tab }
import server/scenarios
import ./account { sign_in_by_form }
import ./main { play }

test "one coordinator goes from an empty board to a village's warning" with scenarios, test_tabs {
  play(() => {
    tab = open_tab("/")
    tab.click("Volunteer sign-in")
    sign_in_by_form(tab, "admin", "a-password")

    tab.click("Places")
    tab.click("Add a gauge")
    tab.type("Gauge name", "Bridge")
    tab.type("River", "Tana")
    tab.type("Top of its scale, in meters", "12")
    tab.click("Save")

    tab.click(css("button", text: "Add a village"))
    tab.type("Village name", "Ozi")
    tab.click("Save")

    tab.click("Ozi")
    tab.click("Landmarks")
    for name in ["Market road", "School steps", "Well"] {
      tab.click("Add a landmark")
      tab.type("Name", name)
      tab.click("Save")
    }

    tab.click("Report")
    tab.click("By gauge reading")
    tab.type("Gauge reading, in meters", "8")
    tab.click("Market road was wet")
    tab.click("School steps was dry")
    tab.click("Save the reports")

    tab.click("Board")
    tab.click(css("a", text: "Forecast desk"))
    tab.type("Peak height, in meters", "8")
    tab.click("Post")
    tab.click("Post it")

    tab.click("Ozi")
    tab.click("Copy as a message")
    expect tab.copied() == """
      FLOOD WARNING for Ozi
      The river is forecast to reach 8.00 m at Bridge.

      Likely flooded: Market road
      Unknown, so take care: Well
      Previously dry: School steps

      Forecast posted Mar 1, 2027, 9:00 AM.
      """
  })
}
