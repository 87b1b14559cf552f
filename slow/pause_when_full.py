#!/usr/bin/env python3
# Fills the built server's memory, which a scene can't do, and checks that residents can still sign in,
# pause and leave. Run it after `stet build`.
import contextlib, datetime, http.cookiejar, json, os, random, re, secrets, subprocess, tempfile, time, urllib.request

PROGRAM = os.path.abspath(os.path.join(os.path.dirname(__file__), "../tmp/main"))
PORT = os.environ.get("PORT", "8099")
URL, PASSWORD = f"http://127.0.0.1:{PORT}", secrets.token_hex(12)
DETAILS = {"name": "Someone", "address": "Here"}


class Client:
    def __init__(self):
        cookies = urllib.request.HTTPCookieProcessor(http.cookiejar.CookieJar())
        self.opener = urllib.request.build_opener(cookies, urllib.request.ProxyHandler({}))

    def send(self, export, **arguments):
        headers = {"content-type": "application/json", "idempotency-key": secrets.token_hex(16), "origin": URL}
        request = urllib.request.Request(f"{URL}/_calls/{export}", json.dumps(arguments).encode(), headers)
        with self.opener.open(request, timeout=30) as reply:
            return json.loads(reply.read() or "null")


def wait_for(attempt):
    for _ in range(300):
        with contextlib.suppress(OSError):
            if result := attempt():
                return result
        time.sleep(0.1)
    raise TimeoutError(open("log").read())


def signed_in(name):
    client = Client()
    client.send("account/sign_in", email=f"{name}@example.com", password=PASSWORD)
    return client


def mailed_codes():
    return re.findall(r"reset#([\w.~-]+)", open("log").read())


def invited(admin, name, role):
    earlier = len(mailed_codes())
    admin.send("people/invite", name=name, email=f"{name}@example.com", role=role)
    code = wait_for(lambda: mailed_codes()[earlier:])[0]
    Client().send("reset/set_password", code=code, password=PASSWORD)
    return signed_in(name)


def days_from_today(count):
    return str(datetime.date.today() + datetime.timedelta(count))


def fill_memory(admin, volunteer):
    for _ in range(3_000):
        door = admin.send("residents/add", details=DETAILS)
        try:
            for count in range(-28, -1):
                note = "".join(map(chr, random.choices(range(0x20000, 0x2A000), k=500)))
                volunteer.send("door_calls/log", resident_id=door, date=days_from_today(count), outcome="visited", note=note)
        except urllib.error.HTTPError as refusal:
            assert refusal.code == 507, refusal
            return
    raise AssertionError("the server never filled")


def check():
    admin = wait_for(lambda: signed_in("admin"))
    tom = invited(admin, "tom", "volunteer")
    edith, walter = invited(admin, "edith", "resident"), invited(admin, "walter", "resident")
    ids = {resident: resident.send("account/me")["id"] for resident in (edith, walter)}
    for resident, resident_id in ids.items():
        resident.send("residents/ask_for_visits", details=DETAILS)
        tom.send("pledges/make", resident_id=resident_id, date=days_from_today(5))

    fill_memory(admin, tom)
    signed_in("edith").send("residents/pause", id=ids[edith])
    walter.send("residents/remove", id=ids[walter])
    assert edith.send("my_visits/get")["is_paused"] and walter.send("my_visits/get") is None
    assert [row["standing"] for row in tom.send("plans/mine")] == ["called_off"]


# With much less memory than this, the server warns that it can't keep a reserve.
settings = {"STET_MEMORY": "128M", "PORT": PORT, "DATA": "data", "SMTP": "log"}
settings |= {"ADMIN_EMAIL": "admin@example.com", "ADMIN_PASSWORD": PASSWORD}
with tempfile.TemporaryDirectory() as folder:
    os.chdir(folder)
    with open("log", "w") as log:
        server = subprocess.Popen([PROGRAM], env=os.environ | settings, stdout=log, stderr=log)
    try:
        check()
    finally:
        server.terminate()
        server.wait()
print("passed")
