import json
import server/scenarios { TestClient, kill, start }
import ../share/letters { letter }
import ./classroom { Played, appeal_for, at_once, played }
import ./main { play }
import ./running
import ./taking
import ./teams

with scenarios

// Each of the appeals that this student is shown, as in "1A ed: Why not?".
fn appeals_of(student: TestClient, quiz: Str) -> List<Text> {
  student.send(Server.taking.quiz(quiz)).questions.filter_map(question => {
    question.appeal.map(it => "{question.position + 1}{letter(it.choice)} {it.by}: {it.reason}")
  })
}

test "an excused member appeals, and just their team sees it, after a restart too" {
  play(() => {
    Played { room, quiz, ed, flo } = played()
    ed.send(appeal_for(quiz, "1A", "Some sharks\nbear live young."))
    kill()
    start([])
    for otter in [room.ann, room.bo, ed] {
      expect appeals_of(otter, quiz) == ["1A ed: Some sharks\nbear live young."]
    }

    for other in [room.cy, flo] { expect appeals_of(other, quiz).is_empty() }
  })
}

test "a team has one appeal for each question, which is for one of its wrong tries" {
  play(() => {
    Played { room, quiz, ed, .. } = played()
    ed.send(appeal_for(quiz, "1A"))
    expect room.bo.send(appeal_for(quiz, "1A")) fails e
      and e.message.starts_with("ed has already appealed")
    for (student, name) in [(room.bo, "2A"), (room.bo, "2C"), (room.cy, "1D"), (room.cy, "1B")] {
      expect student.send(appeal_for(quiz, name)) fails e
        and e.message == "You can only appeal one of your team's wrong tries."
    }

    room.cy.send(appeal_for(quiz, "1C", "One"))
    expect room.cy.send(appeal_for(quiz, "1A")) fails e and e.message.contains("already appealed")
    room.cy.send(appeal_for(quiz, "3B", "Two"))
    expect appeals_of(room.di, quiz) == ["1C cy: One", "3B cy: Two"]
    expect room.tess.send(appeal_for(quiz, "1A")) fails e and e.kind is :not_found
  })
}

test "a reason has up to 1,000 characters, and isn't blank" {
  play(() => {
    Played { room, quiz, .. } = played()
    longest = "é".repeat(1_000)
    for reason in ["", "   ", "\n\t\u{a0}", "{longest}x", longest] {
      body = "\{\"quiz_id\":\"{quiz}\",\"question\":0,\"choice\":0,\"reason\":{json.encode(Text(reason))}}"
      expect room.cy.post("/_calls/appeals/send", body).status()
        == if reason == longest { 200 } else { 400 }
    }

    expect appeals_of(room.di, quiz) == ["1A cy: {longest}"]
  })
}

test "a team that hasn't solved a question is refused in the same words, whatever it appeals" {
  play(() => {
    Played { quiz, flo, .. } = played()
    for name in ["1A", "1B", "1D", "1E", "2C", "9A"] {
      expect flo.send(appeal_for(quiz, name)) fails e
        and e.message == "Your team can appeal once it has found the answer to that question."
    }
  })
}

test "a removed student's appeal stays, and they can't send another" {
  play(() => {
    Played { room, quiz, .. } = played()
    room.cy.send(appeal_for(quiz, "1A", "Mine"))
    room.tess.send(Server.teams.remove_student(room.id, room.student_id("cy")))
    expect room.cy.send(appeal_for(quiz, "3B")) fails e and e.kind is :not_found
    expect appeals_of(room.di, quiz) == ["1A cy: Mine"]
  })
}

// ## At the same time

test "of two teammates' appeals at once, one stands" {
  dis_choice = each("1A", "1C")
  play(() => {
    Played { room, quiz, .. } = played()
    sent = at_once([
      (room.cy, appeal_for(quiz, "1A", "Cy's")),
      (room.di, appeal_for(quiz, dis_choice, "Di's")),
    ])

    expect sent[0] != sent[1]
    expect appeals_of(room.cy, quiz)
      == [if sent[0] { "1A cy: Cy's" } else { "{dis_choice} di: Di's" }]
  })
}

test "closing the quiz ends appeals, and one that meets it is either saved or refused" {
  play(() => {
    Played { room, quiz, .. } = played()
    done = at_once([(room.di, appeal_for(quiz, "3B")), (room.tess, Server.running.close(quiz))])
    expect room.cy.send(appeal_for(quiz, "1A")) fails e
      and e.message == "This quiz has been closed."
    expect done[1] and appeals_of(room.cy, quiz).size == if done[0] { 1 } else { 0 }
  })
}
