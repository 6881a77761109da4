"""Starts the built server for a script, and calls it."""
import json
import os
import pathlib
import subprocess
import tarfile
import time
import urllib.error
import urllib.request

PATIENCE = 5  # seconds, for calls that take well under one
WORTH_PRINTING = 0.02  # seconds
PASSWORD = "a-password"


class Client:
    def __init__(self):
        cookies = urllib.request.HTTPCookieProcessor()
        self.opener = urllib.request.build_opener(cookies, urllib.request.ProxyHandler({}))

    def call(self, export, **arguments):
        url = f"{os.environ['URL']}/_calls/{export}"
        body = json.dumps(arguments).encode()
        request = urllib.request.Request(url, body, {"content-type": "application/json"})
        with self.opener.open(request, timeout=60) as reply:
            return json.load(reply)

    def timed(self, export, **arguments):
        began = time.monotonic()
        try:
            return self.call(export, **arguments)
        finally:
            took = time.monotonic() - began
            if took >= WORTH_PRINTING:
                print(f"{export}: {took * 1000:.0f} ms")
            assert took < PATIENCE, f"{export} took {took:.0f} s"

    def timed_or_refused(self, export, **arguments):
        try:
            self.timed(export, **arguments)
        except urllib.error.HTTPError as refusal:
            assert refusal.code == 400


def logged_after(marker):
    """Waits for the server to log this, and returns the word that follows it."""
    for _ in range(300):
        with open("server.log") as log:
            _, found, rest = log.read().partition(marker)
        if found and "\n" in rest:
            return rest.split()[0].rstrip('"')
        time.sleep(0.1)
    raise TimeoutError(marker)


def signed_in(email):
    client = Client()
    client.call("account/sign_in", email=email, password=PASSWORD)
    return client


def unpack(archive):
    """Puts what an earlier release saved where the server will start on it."""
    with tarfile.open(pathlib.Path(__file__).parent / "data" / archive) as saved:
        saved.extractall()


def with_server(check):
    settings = {"SMTP": "log", "ADMIN_EMAIL": "admin@example.com", "ADMIN_PASSWORD": PASSWORD}
    with open("server.log", "w") as output:
        server = subprocess.Popen([os.environ["PROGRAM"]], env=os.environ | settings, stdout=output, stderr=output)
    try:
        logged_after("ready ")
        check()
    finally:
        server.terminate()
        server.wait()
