"""What the scripts here share. This file has no #! line, so it isn't run as a test itself."""
import datetime
import json
import os
import subprocess
import time
import urllib.request
import zoneinfo

URL, ADMIN_EMAIL, PASSWORD = os.environ["URL"], "admin@example.com", "a-long-password"


class Browser:
    """Makes the calls that the page would, with cookies of its own."""

    def __init__(self):
        self.opener = urllib.request.build_opener(
            urllib.request.ProxyHandler({}), urllib.request.HTTPCookieProcessor()
        )

    def call(self, export, **arguments):
        request = urllib.request.Request(
            f"{URL}/_calls/{export}",
            json.dumps(arguments).encode(),
            {"content-type": "application/json", "origin": URL},
        )
        with self.opener.open(request, timeout=60) as reply:
            return json.loads(reply.read() or "null")


def signed_in(email):
    browser = Browser()
    browser.call("account/sign_in", email=email, password=PASSWORD)
    return browser


class Server:
    """Runs the built server for the length of a `with`. Its log, with any mail, is server.log."""

    def __enter__(self):
        self._start()
        return self

    def __exit__(self, *_):
        self.process.terminate()
        self.process.wait()

    def kill_and_restart(self):
        self.process.kill()
        self.process.wait()
        self._start()

    def _start(self):
        settings = {"ADMIN_EMAIL": ADMIN_EMAIL, "ADMIN_PASSWORD": PASSWORD, "SMTP": "log"}
        with open("server.log", "a") as log:
            self.process = subprocess.Popen([os.environ["PROGRAM"]], env=os.environ | settings, stderr=log)
        try:
            wait_for("the server didn't start", lambda: Browser().opener.open(f"{URL}/healthz", timeout=5))
        except TimeoutError:
            self.process.kill()
            raise


def wait_for(what, attempt):
    for _ in range(600):
        try:
            if found := attempt():
                return found
        except OSError:
            pass
        time.sleep(0.1)
    raise TimeoutError(what)


def today_in_france():
    """Waits if midnight is near, so that there's time to open the doors on the day returned."""
    while True:
        now = datetime.datetime.now(zoneinfo.ZoneInfo("Europe/Paris"))
        if (now + datetime.timedelta(seconds=10)).date() == now.date():
            return now.date().isoformat()
        time.sleep(10)
