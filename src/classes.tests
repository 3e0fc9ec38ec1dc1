import test_tabs { css, open_tab }
import server/scenarios { anonymous }
import ./account { join_by_form, joined }
import ./main { play }
import ./people { invited }

with scenarios

test "a teacher creates a class, which no other teacher sees" with test_tabs {
  play(() => {
    tab = invited("tess", :teacher).0.open_tab("/")
    tab.type("Name of a new class", "Biology")
    tab.click("Create class")
    tab.visit("/")
    expect tab.texts(css(".class-card h2")) == ["Biology"]
    expect invited("tom", :teacher).0.send(Server.classes.taught()).is_empty()
  })
}

test "a student or a visitor can't create a class" with test_tabs {
  play(() => {
    ann = joined("ann")
    expect not ann.open_tab("/").is_visible("Create class")
    expect ann.send(Server.classes.create("Mine")) fails e and e.kind is :forbidden
    expect anonymous().send(Server.classes.create("Mine")) fails e and e.kind is :signed_out
  })
}

test "signing out clears every tab" with test_tabs {
  play(() => {
    tab = open_tab("/")
    join_by_form(tab, "ann")
    other_tab = open_tab("/")
    other_tab.click("Your account")
    other_tab.click("Sign out")
    expect tab.is_visible("Sign in") and not tab.is_visible("ann")
  })
}
