import json
import test_tabs { BrowserTab, css }
import server/scenarios { TestClient, becomes_true, kill, start, wait }
import ../share/letters { letter }
import ./classroom { Lesson, appeal_for, at_once, classroom, hand_in_with, played, try_choices }
import ./main { play }
import ./running
import ./taking
import ./teams

with scenarios

// Each of the appeals that this student is shown, as in "1A ed: Why not?".
fn appeals_of(student: TestClient, quiz: Str) -> List<Text> {
  student.send(Server.taking.quiz(quiz)).questions.filter_map(question => {
    question.appeal.map(it => "{question.position + 1}{letter(it.choice)} {it.by}: {it.reason}")
  })
}

test "an excused member appeals, and just their team sees it, after a restart too" {
  play(() => {
    Lesson { room, quiz, ed, flo, .. } = played()
    ed.send(appeal_for(quiz, "1A", "Some sharks\nbear live young."))
    kill()
    start([])
    for otter in [room.ann, room.bo, ed] {
      expect appeals_of(otter, quiz) == ["1A ed: Some sharks\nbear live young."]
    }

    for other in [room.cy, flo] { expect appeals_of(other, quiz).is_empty() }
  })
}

test "a team has one appeal for each question, which is for one of its wrong tries" {
  play(() => {
    Lesson { room, quiz, ed, .. } = played()
    ed.send(appeal_for(quiz, "1A"))
    expect room.bo.send(appeal_for(quiz, "1A")) fails e
      and e.message.starts_with("ed has already appealed")
    for (student, name) in [(room.bo, "2A"), (room.bo, "2C"), (room.cy, "1D"), (room.cy, "1B")] {
      expect student.send(appeal_for(quiz, name)) fails e
        and e.message == "You can only appeal one of your team's wrong tries."
    }

    room.cy.send(appeal_for(quiz, "1C", "One"))
    expect room.cy.send(appeal_for(quiz, "1A")) fails e and e.message.contains("already appealed")
    room.cy.send(appeal_for(quiz, "3B", "Two"))
    expect appeals_of(room.di, quiz) == ["1C cy: One", "3B cy: Two"]
    expect room.tess.send(appeal_for(quiz, "1A")) fails e and e.kind is :not_found
  })
}

test "a reason has up to 1,000 characters, and isn't blank" {
  play(() => {
    Lesson { room, quiz, .. } = played()
    longest = "é".repeat(1_000)
    for reason in ["", "   ", "\n\t\u{a0}", "{longest}x", longest] {
      body = "\{\"quiz_id\":\"{quiz}\",\"question\":0,\"choice\":0,\"reason\":{json.encode(Text(reason))}}"
      expect room.cy.post("/_calls/appeals/send", body).status()
        == if reason == longest { 200 } else { 400 }
    }

    expect appeals_of(room.di, quiz) == ["1A cy: {longest}"]
  })
}

test "a team that hasn't solved a question is refused in the same words, whatever it appeals" {
  play(() => {
    Lesson { quiz, flo, .. } = played()
    for name in ["1A", "1B", "1D", "1E", "2C", "9A"] {
      expect flo.send(appeal_for(quiz, name)) fails e
        and e.message == "Your team can appeal once it has found the answer to that question."
    }
  })
}

test "a removed student's appeal stays, and they can't send another" {
  play(() => {
    Lesson { room, quiz, .. } = played()
    room.cy.send(appeal_for(quiz, "1A", "Mine"))
    room.tess.send(Server.teams.remove_student(room.id, room.student_id("cy")))
    expect room.cy.send(appeal_for(quiz, "3B")) fails e and e.kind is :not_found
    expect appeals_of(room.di, quiz) == ["1A cy: Mine"]
  })
}

// ## At the same time

test "of two teammates' appeals at once, one stands" {
  dis_choice = each("1A", "1C")
  play(() => {
    Lesson { room, quiz, .. } = played()
    sent = at_once([
      (room.cy, appeal_for(quiz, "1A", "Cy's")),
      (room.di, appeal_for(quiz, dis_choice, "Di's")),
    ])

    expect sent[0] != sent[1]
    expect appeals_of(room.cy, quiz)
      == [if sent[0] { "1A cy: Cy's" } else { "{dis_choice} di: Di's" }]
  })
}

test "closing the quiz ends appeals, and one that meets it is either saved or refused" {
  play(() => {
    Lesson { room, quiz, .. } = played()
    done = at_once([(room.di, appeal_for(quiz, "3B")), (room.tess, Server.running.close(quiz))])
    expect room.cy.send(appeal_for(quiz, "1A")) fails e
      and e.message == "This quiz has been closed."
    expect done[1] and appeals_of(room.cy, quiz).size == if done[0] { 1 } else { 0 }
  })
}

// ## On the page

const asking_why = "Why should it count?"

fn offers(tab: BrowserTab) -> List<Text> { tab.texts(css("button[aria-label^=Appeal]")) }

test "a student appeals from the review, and their teammates see its lines" with test_tabs {
  play(() => {
    Lesson { room, quiz, ed, flo, .. } = played()
    (eds, bos, cys) = (
      ed.open_tab("/take/{quiz}"),
      room.bo.open_tab("/take/{quiz}"),
      room.cy.open_tab("/take/{quiz}"),
    )
    expect offers(eds) == ["Appeal A"] and offers(cys) == ["Appeal A", "Appeal C", "Appeal B"]
    expect offers(flo.open_tab("/take/{quiz}")).is_empty()

    eds.click("Appeal A on question 1")
    eds.paste(asking_why, "Some sharks\nbear live young.")
    eds.click("Send appeal")
    expect becomes_true(2s, () => bos.is_visible("Your team appealed A"))
    expect bos.is_visible("Sent by ed") and bos.is_visible("Waiting")
    expect offers(bos).is_empty() and eds.count(css("dialog")) == 0
    expect appeals_of(room.bo, quiz) == ["1A ed: Some sharks\nbear live young."]
    expect bos.bounding_box(css(".reason")).height
      > 1.5 * bos.bounding_box(css(".appeal strong")).height

    room.tess.send(Server.running.close(quiz))
    expect becomes_true(2s, () => offers(cys).is_empty()) and cys.count(css(".appeal")) == 0
  })
}

test "an appeal that's begun on the sheet outlasts it, and a bad reason can be mended"
    with test_tabs {
  play(() => {
    room = classroom()
    quiz = room.open_quiz()
    for client in [room.ann, room.bo] { hand_in_with(client, quiz, "---") }
    try_choices(room.ann, quiz, "AB A")
    bo = room.bo.open_tab("/take/{quiz}")
    expect offers(bo) == ["Appeal A"]
    bo.click("Appeal A on question 1")
    for reason in ["   ", "x".repeat(1_001)] {
      bo.paste(asking_why, reason)
      bo.click("Send appeal")
      expect bo.is_visible("Give a reason of up to 1,000 characters.")
    }

    longest = "a line\n".repeat(142) + "a line"
    bo.type(asking_why, "")
    bo.paste(asking_why, longest)
    try_choices(room.ann, quiz, "- C A")
    expect becomes_true(2s, () => bo.has_text(css("main"), "Team points"))
    bo.click("Send appeal")
    expect appeals_of(room.ann, quiz) == ["1A bo: {longest}"]
  })
}

test "whoever is too late with an appeal is told why, and still has their text" with test_tabs {
  is_closing = each(false, true)
  play(() => {
    Lesson { room, quiz, .. } = played()
    di = room.di.open_tab("/take/{quiz}")
    di.click("Appeal B on question 3")
    di.type(asking_why, "Some can't see.")
    di.set_network(each(:ok, :late_request(2s)))
    if is_closing {
      room.tess.send(Server.running.close(quiz))
    } else {
      room.cy.send(appeal_for(quiz, "3B", "Cy's"))
    }

    di.click("Send appeal")
    wait(10s)
    told = if is_closing { "This quiz has been closed." } else { "cy has already appealed" }
    expect di.has_text(css("dialog"), told) and di.value(asking_why) == "Some can't see."
    expect not di.is_disabled(asking_why)
    expect appeals_of(room.di, quiz).join("") == if is_closing { "" } else { "3B cy: Cy's" }
  })
}

test "an appeal is sent once, whatever the network does" with test_tabs {
  play(() => {
    Lesson { room, quiz, .. } = played()
    di = room.di.open_tab("/take/{quiz}")
    di.click("Appeal B on question 3")
    di.type(asking_why, "Some can't see.")
    di.set_network(each(:lost_request(1), :lost_reply(1), :repeat(5s)))
    di.click("Send appeal")
    wait(45s)
    expect appeals_of(room.cy, quiz) == ["3B di: Some can't see."] and di.count(css("dialog")) == 0
    expect not di.has_text(css("body"), "already appealed")
  })
}
