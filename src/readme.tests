// The example in README.md, step by step. Change the two together.
import test_tabs { css, open_tab }
import server/scenarios
import ./main { play }
import ./scenes { cards, log_call, sign_in_by_form }

with scenarios, test_tabs

test "a newcomer lists a car, lends it, records a delay and calls the customer" {
  play(() => {
    tab = open_tab("/")
    sign_in_by_form(tab, "admin", "a-password")
    tab.click("Fleet")
    tab.click("Add a loaner")
    tab.type("Key tag", "L1")
    tab.type("Model and color", "Camry")
    tab.click("Add")

    tab.click("New reservation")
    tab.type("Name", "Priya")
    tab.type("Phone", "555-0100")
    tab.click("Reserve")
    tab.click("Hand over to Priya")
    tab.click("L1 Camry")
    tab.click("Record departure")

    tab.click("New reservation")
    for field in ["Pickup", "Return"] { tab.type(field, "2027-03-02") }
    tab.type("Name", "Kim")
    tab.type("Phone", "555-0101")
    tab.click("Reserve")

    tab.click("Today")
    tab.click("Delay for Priya")
    expect tab.value("Now due back") == "2027-03-02" and tab.has_text(css(".verdict li"), "Kim")
    tab.click("Record delay")
    expect tab.is_visible("The new date is recorded. That leaves Kim without a car.")

    tab.click(css("nav a[href='/calls']"))
    expect cards(tab, "to-call") == ["Kim", "No car on Tue, Mar 2"] and tab.is_visible("555-0101")
    log_call(tab, "Kim")
    expect cards(tab, "told") == ["Kim", "No car on Tue, Mar 2"]
    tab.click("Later: Wed, Mar 3")
    tab.click("Move it")
    expect cards(tab, "told").is_empty() and tab.is_visible("There's nobody to call.")
  })
}
