import test_tabs { css }
import server/scenarios
import ./main { play }
import ./scenes { grace, late_repair, priya, Team }

with scenarios, test_tabs

test "the history has a correction's names but not its numbers, and says whom a delay left short" {
  play(() => {
    Team { ann, bo, .. } = late_repair()
    form = ann.open_tab("/reservations/{grace}")
    form.click("Edit details")
    form.type("Name", "Gwen")
    form.type("Phone", "555-0199")
    form.click("Save")

    tab = bo.open_tab("/reservations/{grace}")
    expect tab.texts(css(".history p"))[0]
      == "Changed the name from “Grace” to “Gwen”, and the phone number"
    expect not tab.screen().contains("555")
    tab.visit("/reservations/{priya}")
    expect tab.texts(css(".history p"))[0]
      == "Now due back Sat, Mar 6, instead of Mon, Mar 1. That left Grace (1002) short"
  })
}
