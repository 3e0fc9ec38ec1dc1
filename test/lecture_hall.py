#!/usr/bin/env python3
"""Has a lecture hall take the largest allowed quiz on the built server, all at the same time."""
import http.client
import json
import os
import re
import subprocess
import time
import uuid
from concurrent.futures import ThreadPoolExecutor

TEAMS, TEAM_SIZE, QUESTIONS = 12, 8, 50
PASSWORD = "a-long-password"
LONGEST_TEXT = "🦈" * 998 + "\n🦈"
PORT = int(os.environ["PORT"])


class Refused(Exception):
    pass


class Person:
    def __init__(self):
        self.connection = http.client.HTTPConnection("127.0.0.1", PORT, timeout=60)
        self.cookie = {}

    def call(self, export, **arguments):
        headers = {
            "content-type": "application/json",
            "origin": f"http://127.0.0.1:{PORT}",
            "idempotency-key": str(uuid.uuid4()),
            **self.cookie,
        }
        self.connection.request("POST", f"/_calls/{export}", json.dumps(arguments), headers)
        reply = self.connection.getresponse()
        body = json.loads(reply.read())
        if reply.status != 200:
            raise Refused(body["message"])
        if reply.getheader("set-cookie"):
            self.cookie = {"cookie": reply.getheader("set-cookie").split(";")[0]}
        return body

    def attempt(self, export, refusal, **arguments):
        """Returns whether the call was accepted. If it wasn't, the reason has to contain `refusal`."""
        try:
            self.call(export, **arguments)
            return True
        except Refused as reason:
            assert refusal in str(reason), reason
            return False


def wait_for(find):
    for _ in range(600):
        if found := find():
            return found
        time.sleep(0.1)
    raise TimeoutError()


def is_serving():
    try:
        Person().connection.connect()
        return True
    except ConnectionRefusedError:
        return False


def mailed_code(email):
    with open("server.log") as log:
        found = re.search(re.escape(email) + r".*?(\w{4}-\w{4}-\w{4})", log.read(), re.DOTALL)
    return found and found[1]


def at_once(work, items):
    with ThreadPoolExecutor(len(items)) as pool:
        return list(pool.map(work, items))


def enroll(number, class_code):
    student = Person()
    details = {"name": f"Student {number}", "email": f"s{number}@example.com", "password": PASSWORD}
    student.call("account/join", **details)
    student.call("account/join", **details, code=wait_for(lambda: mailed_code(details["email"])))
    student.call("studying/join", code=class_code)
    return student


def open_largest_quiz(teacher, class_id):
    quiz = teacher.call("quizzes/create", class_id=class_id, title="The largest quiz")
    choices = [letter * 300 for letter in "abcde"]
    typed = {"prompt": "é" * 1000, "choices": choices, "right": 1, "explanation": "é" * 1000}
    for _ in range(QUESTIONS):
        teacher.call("writing/add", quiz_id=quiz, typed=typed)
    teacher.call("running/open", quiz_id=quiz)
    return quiz


def teams_in(quiz, students):
    teams = {}
    for student in students:
        teams.setdefault(student.call("taking/quiz", quiz_id=quiz)["team_name"], []).append(student)
    return list(teams.values())


def check_largest_paste(teacher, class_id):
    quiz = teacher.call("quizzes/create", class_id=class_id, title="The largest paste")
    prompt = "Which one?" + "\n\t    é = 1" * 90
    choices = "".join(f"  {letter}. {letter * 300}\n" for letter in "ABCDE")
    question = f"  1. {prompt}\n{choices}  Answer: B\n  Explanation: {'é' * 1000}\n\n"
    teacher.call("writing/paste", quiz_id=quiz, text=question * QUESTIONS)
    saved = teacher.call("writing/questions", quiz_id=quiz)
    assert len(prompt) == 1000 and [it["typed"]["prompt"] for it in saved] == [prompt] * QUESTIONS


def answer_alone(student, quiz):
    """Gets every second question right."""
    answers = [question % 2 for question in range(QUESTIONS)]
    for question, choice in enumerate(answers):
        student.call("alone/answer", quiz_id=quiz, question=question, choice=choice)
    student.call("alone/hand_in", quiz_id=quiz, seen=answers)


def work_together(team, quiz):
    """Misses the first ten questions once. The whole team presses for every try."""
    tries = [(question, 0) for question in range(10)] + [(question, 1) for question in range(QUESTIONS)]
    for seen, (question, choice) in enumerate(tries):
        press = {"quiz_id": quiz, "question": question, "choice": choice, "tries_seen": seen}
        assert sum(at_once(lambda student: student.attempt("together/try_choice", "pressed first", **press), team)) == 1


def scores_of(results):
    return [(t["best_alone"], t["right_first_time"], t["points"], t["verdict"]) for t in results["teams"]]


def check_largest_quiz(teacher, quiz, students, teams):
    at_once(lambda student: answer_alone(student, quiz), students)
    at_once(lambda team: work_together(team, quiz), teams)
    results = teacher.call("results/of_quiz", quiz_id=quiz)
    assert scores_of(results) == [(25, 40, 230, "beat")] * TEAMS, scores_of(results)
    assert sum(len(question["overrulings"]) for question in results["questions"]) == 5 * TEAMS


def check_no_move_after_tries(teacher, quiz):
    teams = teacher.call("results/of_quiz", quiz_id=quiz)["teams"]
    for team, to in zip(teams, teams[1:] + teams[:1]):
        for member in team["members"]:
            move = {"quiz_id": quiz, "team_id": to["id"], "student_id": member["id"], "may_be_final": True}
            assert not teacher.attempt("running/move_student", "has made a try", **move)


def check_addresses(teacher, class_id, quiz):
    emails = teacher.call("emails/in_quiz", quiz_id=quiz)
    for team in teacher.call("results/of_quiz", quiz_id=quiz)["teams"]:
        for member in team["members"]:
            email = member["name"].replace("Student ", "s") + "@example.com"
            assert emails[member["id"]] == email
            assert teacher.call("emails/of_student", class_id=class_id, student_id=member["id"]) == email


def argue(team, quiz):
    """Finds each answer last. The whole team then sends the longest appeal for its first try."""
    for question in range(QUESTIONS):
        for done, choice in enumerate([0, 2, 3, 4, 1]):
            team[0].call("together/try_choice", quiz_id=quiz, question=question, choice=choice, tries_seen=5 * question + done)
        sent = {"quiz_id": quiz, "question": question, "choice": 0, "reason": LONGEST_TEXT}
        assert sum(at_once(lambda student: student.attempt("appeals/send", "has already appealed", **sent), team)) == 1


def check_most_appeals(teacher, class_id, students, teams):
    quiz = open_largest_quiz(teacher, class_id)
    at_once(lambda student: answer_alone(student, quiz), students)
    at_once(lambda team: argue(team, quiz), teams)
    teacher.call("running/close", quiz_id=quiz)
    assert teacher.call("running/progress", quiz_id=quiz)["appeal_count"] == TEAMS * QUESTIONS
    assert teacher.call("quizzes/list", class_id=class_id)[0]["waiting_appeals"] == TEAMS * QUESTIONS
    at_close = teacher.call("results/of_quiz", quiz_id=quiz)
    assert scores_of(at_close) == [(25, 0, 0, "trailed")] * TEAMS

    for question in teacher.call("rulings/appealed", quiz_id=quiz):
        for listed in question["appeals"]:
            assert listed["sent"]["reason"] == LONGEST_TEXT
            teacher.call("rulings/decline", quiz_id=quiz, team_id=listed["team_id"], question=question["position"], reply=LONGEST_TEXT)
    assert teacher.call("quizzes/list", class_id=class_id)[0]["waiting_appeals"] == 0
    assert sum(len(it["appeals"]) for it in teacher.call("rulings/appealed", quiz_id=quiz)) == TEAMS * QUESTIONS
    for shown in at_once(lambda student: student.call("taking/quiz", quiz_id=quiz), students):
        assert [it["appeal"]["reason"] for it in shown["questions"]] == [LONGEST_TEXT] * QUESTIONS

    def set_all(is_accepted):
        for question in range(QUESTIONS):
            for choice in [0, 2, 3, 4]:
                teacher.call("rulings/set_accepted", quiz_id=quiz, question=question, choice=choice, is_accepted=is_accepted)
        return teacher.call("results/of_quiz", quiz_id=quiz)

    assert scores_of(set_all(True)) == [(50, 50, 250, "matched")] * TEAMS
    assert set_all(False) == at_close
    teacher.call("quizzes/delete", quiz_id=quiz, seen_stage="closed")


def check_most_moves(teacher, class_id, students):
    """Makes one free place, and uses it to move seven of each team to another while they all answer."""
    spare = teacher.call("teams/add", class_id=class_id)
    first = teacher.call("teams/roster", class_id=class_id)["students"][0]
    teacher.call("teams/place", class_id=class_id, student_id=first["id"], team_id=spare)
    quiz = open_largest_quiz(teacher, class_id)
    teams = sorted(teacher.call("running/progress", quiz_id=quiz)["teams"], key=lambda team: len(team["members"]))[1:]
    assert not teacher.attempt("running/move_student", "is full", quiz_id=quiz, team_id=teams[1]["id"], student_id=teams[2]["members"][0]["id"])

    expected = {first["id"]: spare}
    with ThreadPoolExecutor(1) as pool:
        answering = pool.submit(at_once, lambda student: answer_alone(student, quiz), students)
        for place in range(TEAM_SIZE - 1):
            for to, team in zip(teams, teams[1:] + teams[:1]):
                student_id = team["members"][place]["id"]
                teacher.call("running/move_student", quiz_id=quiz, team_id=to["id"], student_id=student_id)
                expected[student_id] = to["id"]
        answering.result()

    expected |= {team["members"][-1]["id"]: team["id"] for team in teams[1:]}
    listed = [(it["id"], team["id"], it["right"]) for team in teacher.call("results/of_quiz", quiz_id=quiz)["teams"] for it in team["members"]]
    assert sorted(listed) == sorted((student_id, team_id, 25) for student_id, team_id in expected.items())


def hold_lecture():
    teacher = Person()
    teacher.call("account/sign_in", email="admin@example.com", password=PASSWORD)
    class_id = teacher.call("classes/create", name="Lecture hall")
    code = teacher.call("classes/one", class_id=class_id)["code"]
    students = at_once(lambda number: enroll(number, code), range(TEAMS * TEAM_SIZE))
    teacher.call("teams/deal", class_id=class_id, size=TEAM_SIZE)
    check_largest_paste(teacher, class_id)

    quiz = open_largest_quiz(teacher, class_id)
    teams = teams_in(quiz, students)
    check_largest_quiz(teacher, quiz, students, teams)
    check_no_move_after_tries(teacher, quiz)
    check_addresses(teacher, class_id, quiz)

    check_most_appeals(teacher, class_id, students, teams)
    check_most_moves(teacher, class_id, students)


def main():
    settings = {"ADMIN_EMAIL": "admin@example.com", "ADMIN_PASSWORD": PASSWORD, "SMTP": "log"}
    with open("server.log", "w") as log:
        server = subprocess.Popen([os.environ["PROGRAM"]], env=os.environ | settings, stdout=log, stderr=log)
    try:
        wait_for(is_serving)
        hold_lecture()
    finally:
        server.kill()
        server.wait()


main()
