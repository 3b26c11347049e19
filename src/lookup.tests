import test_tabs { css }
import server/scenarios
import ./lookup
import ./main { play }
import ./sample { busy_week }

with scenarios

test "reservations are listed newest first, and can be searched and opened" with test_tabs {
  play(() => {
    tab = busy_week().1.open_tab("/reservations")
    expect tab.texts(css("td a"))[..2] == ["Omar Haddad", "Ruth Kowalski"]
    tab.visit("/reservations?search=luis+l3")
    expect tab.texts(css("tbody td"))
      .join("|")
      .contains("Priya Raman|Out|Mar 1, 2027|Mar 8, 2027|L3|Luis")
    expect tab.count(css("td a")) == 1
    tab.click("Priya Raman")
    expect tab.address() == "/reservations/1003"
    tab.visit("/reservations/7")
    expect tab.is_visible("There's no such reservation.")
  })
}

test "reservations can be filtered, sorted and paged" {
  play(() => {
    (meg, _, _) = busy_week()
    short = meg.send(Server.lookup.search(Query {}.with_filter_value("standing", "no_car")))
    expect short.rows.map(it => it.number) == [1008, 1007]
    second = meg.send(Server.lookup.search(Query { sort: "last", page: 2, page_size: 3 }))
    expect second.total == 10 and second.rows.map(it => it.number) == [1007, 1006, 1003]
  })
}
