import test_tabs { css }
import server/scenarios
import ../share/dates { stay }
import ./lookup
import ./main { play }
import ./sample { busy_week }
import ./scenes { kim_on_standby, Team }

with scenarios

test "reservations are listed newest first, and can be searched and opened" with test_tabs {
  play(() => {
    tab = busy_week().1.open_tab("/reservations")
    expect tab.texts(css("td a"))[..2] == ["Omar Haddad", "Ruth Kowalski"]
    tab.visit("/reservations?search=luis+l3")
    expect tab.texts(css("tbody td"))
      .join("|")
      .contains("Priya Raman|Out|Mar 1, 2027|Mar 8, 2027|L3|Luis")
    expect tab.count(css("td a")) == 1
    tab.click("Priya Raman")
    expect tab.address() == "/reservations/1003"
    tab.visit("/reservations/7")
    expect tab.is_visible("There's no such reservation.")
  })
}

test "reservations can be filtered, sorted and paged" {
  play(() => {
    (meg, _, _) = busy_week()
    short = meg.send(Server.lookup.search(Query {}.with_filter_value("standing", "no_car")))
    expect short.rows.map(it => it.number) == [1008, 1007]
    second = meg.send(Server.lookup.search(Query { sort: "last", page: 2, page_size: 3 }))
    expect second.total == 10 and second.rows.map(it => it.number) == [1007, 1006, 1003]
  })
}

test "each search matches all of its words, in any order, against its own fields" with test_tabs {
  set_time_limit(2m)
  (search, is_on_standby, is_in_trade_form) =
    each(("sienna kim", true, false), ("#1002", false, true), ("kim 1002", false, true))
  play(() => {
    Team { ann, .. } = kim_on_standby()
    tab = ann.open_tab("/reservations/{scenes.reserve(ann, "Ida", stay(11, 12))}")
    tab.click("Trade dates")
    tab.type("Trade with", search)
    expect tab.texts(css("[role=option] span")) == if is_in_trade_form { ["Kim #1002"] } else { [] }

    tab.visit("/reservations")
    tab.type(css("input[type=search]"), search)
    scenarios.wait(2s)
    expect tab.texts(css("td a")) == ["Kim"]
    tab.visit("/standbys")
    tab.type(css("input[type=search]"), search)
    scenarios.wait(2s)
    expect tab.texts(css("td a")) == if is_on_standby { ["Kim"] } else { [] }
  })
}
