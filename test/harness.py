"""Starts and calls the built server, for the scripts in this folder. It isn't a script itself."""
import contextlib, json, os, subprocess, time, urllib.error, urllib.request

PASSWORD = "a long password"


@contextlib.contextmanager
def running():
    """Runs the server on the folder data/, and kills it when the block ends."""
    server = subprocess.Popen([os.environ["PROGRAM"]], stdout=subprocess.PIPE)
    try:
        assert server.stdout.readline(), "the server didn't start"
        yield server
    finally:
        server.kill()
        server.wait()


def unpack(archive):
    """Makes the folder data/ from one of the archives that are beside this file."""
    subprocess.run(["tar", "-xzf", os.path.join(os.path.dirname(__file__), archive)], check=True)


def call(token, method, path, body=None, status=200):
    """Makes a request, prints how long it took, checks its status, and returns its JSON or text."""
    headers = {"content-type": "application/json"}
    if token:
        headers["authorization"] = "Bearer " + token
    data = None if body is None else json.dumps(body, ensure_ascii=False).encode()
    request = urllib.request.Request(os.environ["URL"] + path, data, headers, method=method)
    began = time.time()
    try:
        reply = urllib.request.urlopen(request)
    except urllib.error.HTTPError as refusal:
        reply = refusal
    text = reply.read()
    print(f"{time.time() - began:6.2f} s {len(text):9} bytes {method} {path.split('/')[-1]}", flush=True)
    assert reply.status == status, (method, path, reply.status, text[:300])
    return json.loads(text) if text.startswith(b"{") else text.decode()


def sign_up(name):
    return call(None, "POST", "/join", {"name": name, "password": PASSWORD})["token"]


def log_in(name):
    return call(None, "POST", "/login", {"name": name, "password": PASSWORD})["token"]


def join_passages(token, film, first, second, status=200):
    asked = {"revision": first["revision"], "next": second["id"], "next_revision": second["revision"]}
    return call(token, "POST", f"{film}/passages/{first['id']}/join", asked, status)
