import test_tabs { css, open_tab }
import server/scenarios { anonymous, becomes_true }
import ./account { join_by_form, joined, signed_in }
import ./classroom { classroom }
import ./main { play }
import ./people { invited }
import ./studying

with scenarios

test "a teacher creates a class, and a student joins with its code" with test_tabs {
  play(() => {
    desk = invited("tess", :teacher).0.open_tab("/")
    desk.type("Name of a new class", "Biology")
    desk.click("Create class")
    expect desk.is_visible("0 students")

    ann = joined("ann").open_tab("/")
    ann.type("Code from your teacher", "AAAA-AAAA")
    ann.click("Join class")
    expect ann.is_visible("No class has that code. Check it with your teacher.")
    ann.type("Code from your teacher", desk.texts(css(".join-code strong"))[0].lower_ascii())
    ann.click("Join class")
    expect ann.is_visible("Biology") and ann.is_visible("with tess")
    expect becomes_true(2s, () => desk.is_visible("1 student"))
  })
}

test "a teacher renames a class, changes its code and deletes it" with test_tabs {
  play(() => {
    ((tess, _), ann) = (invited("tess", :teacher), joined("ann"))
    id = tess.send(Server.classes.create("Biolgy"))
    old_code = tess.send(Server.classes.one(id)).code
    ann.send(Server.studying.join(old_code))

    desk = tess.open_tab("/classes/{id}")
    desk.click("More for this class")
    desk.click("Rename")
    desk.type("Name", "Biology")
    desk.click("Save")
    expect desk.texts(css("h1")) == ["Biology"]

    desk.click("More for this class")
    desk.click("Change the code")
    desk.click("Change it")
    expect joined("bo").send(Server.studying.join(old_code)) fails e and e.kind is :invalid
    expect ann.send(Server.studying.joined()).size == 1

    desk.click("More for this class")
    desk.click("Delete class")
    desk.click("Delete")
    expect desk.address() == "/" and desk.count(css(".class-card")) == 0
    expect ann.send(Server.studying.joined()).is_empty()
  })
}

test "each class counts only its own students" with test_tabs {
  play(() => {
    room = classroom()
    _ = room.tess.send(Server.classes.create("Physics"))
    expect room.tess.open_tab("/").texts(css(".class-card p")) == ["4 students", "0 students"]
  })
}

test "a student or a visitor can't create a class" with test_tabs {
  play(() => {
    ann = joined("ann")
    expect not ann.open_tab("/").is_visible("Create class")
    expect ann.send(Server.classes.create("Mine")) fails e and e.kind is :forbidden
    expect anonymous().send(Server.classes.create("Mine")) fails e and e.kind is :signed_out
  })
}

test "a class is closed to other teachers, to admins, and to its teacher once demoted" {
  play(() => {
    ((tess, tess_id), admin) = (invited("tess", :teacher), signed_in("admin"))
    id = tess.send(Server.classes.create("Biology"))
    expect tess.send(Server.studying.join(tess.send(Server.classes.one(id)).code)) fails e
      and e.message == "That's the code of your own class."

    admin.send(Server.people.set_role(tess_id, :student))
    for outsider in [invited("tom", :teacher).0, admin, tess] {
      expect outsider.send(Server.classes.taught()).is_empty()
      expect outsider.send(Server.classes.one(id)) fails e and e.kind is :not_found
      expect outsider.send(Server.classes.delete(id)) fails e and e.kind is :not_found
    }
  })
}

test "signing out clears every tab" with test_tabs {
  play(() => {
    tab = open_tab("/")
    join_by_form(tab, "ann")
    other_tab = open_tab("/")
    other_tab.click("Your account")
    other_tab.click("Sign out")
    expect tab.is_visible("Sign in") and not tab.is_visible("ann")
  })
}
