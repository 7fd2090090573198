"""Starts the built server for a script, and sends it requests."""
import datetime
import http.client
import json
import os
import subprocess
import time

TOKEN = "the admin's token for this script"
MAX_SOURCES = 2000


def call(method, path, body=None):
    connection = http.client.HTTPConnection("127.0.0.1", int(os.environ["PORT"]), timeout=60)
    headers = {"authorization": f"Bearer {TOKEN}", "content-type": "application/json"}
    connection.request(method, path, None if body is None else json.dumps(body), headers)
    reply = connection.getresponse()
    text = reply.read()
    connection.close()
    return reply.status, text


def send(method, path, body=None):
    status, text = call(method, path, body)
    assert status < 300, (method, path, status, text)
    return json.loads(text) if text else None


def timed(method, path, body=None):
    start = time.monotonic()
    reply = send(method, path, body)
    print(f"{time.monotonic() - start:6.2f} s  {method} {path}")
    return reply


def wait_until_up():
    for _ in range(600):
        try:
            return send("GET", "/rules")
        except ConnectionError:
            time.sleep(0.1)
    raise TimeoutError("the server didn't start")


def day(year, days=0):
    return str(datetime.date(year, 1, 1) + datetime.timedelta(days))


def register(code, cask_type=None):
    material = "wood" if cask_type else "steel"
    send("POST", "/vessels", {"code": code, "material": material, "cask_type": cask_type})


def fill(date, into, litres):
    return send("POST", "/fillings", {"date": date, "into": into, "litres": litres})["id"]


def transfer(date, source, into, litres):
    return {"date": date, "from": source, "into": into, "litres": litres}


def run(*checks):
    environment = {**os.environ, "ADMIN_TOKEN": TOKEN}
    server = subprocess.Popen([os.environ["PROGRAM"]], env=environment, stderr=open("server.log", "w"))
    try:
        wait_until_up()
        send("PUT", "/rules/cask-types/bourbon", {"finish_days": 90})
        send("PUT", "/rules/cask-types/sherry", {"finish_days": 180})
        for check in checks:
            check()
    finally:
        server.terminate()
        server.wait()
