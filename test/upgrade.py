#!/usr/bin/env python3
# Starts the built server on a store that the last release before limits wrote. In that, Dana has
# 340, 90,000 and 10 under the presence test. Ann has tried 329, 100,000, 5 and then 329, 90,000, 10,
# and Bo has tried 330, 90,000, 10. The marks and counts below are those that it gave.
import contextlib
import http.cookiejar
import json
import os
import pathlib
import subprocess
import urllib.request


@contextlib.contextmanager
def server():
    settings = {**os.environ, "DATA": "data", "DATA_THERE": "1"}
    with subprocess.Popen(
        [os.environ["PROGRAM"]], env=settings, stdout=subprocess.PIPE, stderr=subprocess.STDOUT
    ) as process:
        try:
            log = b""
            while b"\nready " not in b"\n" + log:
                line = process.stdout.readline()
                assert line, log.decode()
                log += line
            yield
        finally:
            process.terminate()
            process.communicate()


def signed_in(name):
    opener = urllib.request.build_opener(
        urllib.request.ProxyHandler({}),
        urllib.request.HTTPCookieProcessor(http.cookiejar.CookieJar()),
    )

    def call(export, **arguments):
        request = urllib.request.Request(
            f"{os.environ['URL']}/_calls/{export}",
            json.dumps(arguments).encode(),
            {"content-type": "application/json"},
        )
        return json.load(opener.open(request, timeout=60))

    call("account/sign_in", email=f"{name}@example.com", password="a-long-password")
    return call


def expect(found, wanted):
    assert found == wanted, f"\n found: {found}\nwanted: {wanted}"


def reversal(altered, grade, moves, changed):
    mark = {"grade": grade, "moves": moves, "changed": changed, "fewest": 1}
    return {"reversal": [altered, mark]}


def check_ann(case):
    attempt = signed_in("ann")("practice/get", **case)["attempt"]
    expect(attempt["decision"], {"readings": [True, True, True], "qualifies": True})
    expect(attempt["decided_at"], "2027-01-09T01:44:06.567Z")
    expect(attempt["standing"], "full_credit")
    expect(attempt["tries"], [
        reversal([329, 100_000, 5], "too_much", ["exact", "needless", "needless"], 3),
        reversal([329, 90_000, 10], "full_credit", ["exact", "kept", "kept"], 1),
    ])


def check_report(test_id):
    report = signed_in("sue")("results/report", test_id=test_id)
    cards = [
        (
            card["condition"]["fact"],
            card["misunderstood"],
            card["misread"],
            card["juniors"],
            {bar["landing"]: bar["count"] for bar in card["landings"] if bar["count"]},
        )
        for card in report["thresholds"]
    ]
    expect(cards, [
        ("Days abroad", 1, 0, ["Bo"], {"one_short": 1, "exact": 1}),
        ("Income", 0, 0, [], {}),
        ("US stay", 0, 0, [], {}),
    ])
    expect(
        report["logic"],
        {"misunderstood": 1, "inconsistent": 0, "changed_extra": 1, "changed_too_few": 0},
    )
    expect(report["possibility"], {"altered_in_vain": 0, "ruled_out_too_soon": 0})
    columns = ["name", "answers", "right_decisions", "solved_first_try", "solved", "misunderstood"]
    expect([[row[it] for it in columns] for row in report["juniors"] + report["cases"]], [
        ["Ann", 1, 1, 0, 1, ""],
        ["Bo", 1, 1, 0, 0, "Days abroad"],
        ["Dana", 2, 2, 0, 1, "Days abroad"],
    ])


os.mkdir("data")
saved = pathlib.Path(__file__).parent / "saved_data" / "before_limits.tar.gz"
subprocess.run(["tar", "-xzf", saved, "-C", "data", "--no-same-owner"], check=True)
bos_first = reversal([330, 90_000, 10], "not_reversed", ["too_short", "kept", "kept"], 1)

with server():
    bo = signed_in("bo")
    [test] = bo("practice/list")
    case = {"test_id": test["id"], "client_id": test["cases"][0]["client_id"]}
    check_ann(case)
    check_report(test["id"])
    expect(bo("practice/get", **case)["attempt"]["tries"], [bos_first])
    bo("practice/rule_out", **case, ticks=[False, True, False])

# The store now has attempts of both versions. Bo's ruling wasn't his first try, so no count moves.
with server():
    attempt = signed_in("bo")("practice/get", **case)["attempt"]
    ruling = {"ruling": [[False, True, False], "can_be_reversed"]}
    expect((attempt["tries"], attempt["tries_left"]), ([bos_first, ruling], 1))
    check_ann(case)
    check_report(test["id"])
