"""Runs the built program for the scripts beside this file."""
import contextlib, json, os, shutil, subprocess, sys, time, urllib.error, urllib.request

MANAGER = "a-token-for-the-test-scripts"


def call(method, path, body=None, token=MANAGER):
    request = urllib.request.Request(
        os.environ["URL"].rstrip("/") + path,
        None if body is None else json.dumps(body).encode(),
        {"Authorization": f"Bearer {token}", "Content-Type": "application/json"},
        method=method,
    )
    try:
        reply = urllib.request.urlopen(request, timeout=120)
    except urllib.error.HTTPError as refusal:
        reply = refusal
    with reply:
        return reply.status, json.loads(reply.read() or "null")


def ok(method, path, body=None, token=MANAGER):
    status, reply = call(method, path, body, token)
    assert status < 300, (method, path, status, reply)
    return reply


def timed(method, path, body=None, token=MANAGER):
    began = time.monotonic()
    reply = ok(method, path, body, token)
    print(f"{path}: {time.monotonic() - began:.2f} s")
    return reply


def add(path, token=MANAGER, **fields):
    return ok("POST", path, fields, token)["id"]


def hire(role):
    return ok("POST", f"/accounts/{add('/accounts', name=role, role=role)}/token")["token"]


def record_run(operator, outputs, waste_kg, **source_and_setting):
    return add(
        "/runs",
        operator,
        fed_kg=sum(outputs.values()) + waste_kg,
        outputs=[{"pile_id": pile, "kg": kg} for pile, kg in outputs.items()],
        waste_kg=waste_kg,
        **source_and_setting,
    )


def skip_without_psql():
    if not shutil.which("psql"):
        with open(os.environ["SKIP_FILE"], "w") as reason:
            reason.write("psql isn't installed")
        sys.exit()


def psql(statements):
    subprocess.run(["psql", os.environ["DATABASE_URL"], "-qc", statements], check=True)


def seconds_used(server):
    with open(f"/proc/{server.pid}/stat") as stat:
        fields = stat.read().rpartition(")")[2].split()
    return (int(fields[11]) + int(fields[12])) / os.sysconf("SC_CLK_TCK")


def quick_plan(server, hours, max_seconds=15):
    """The longest search takes about 5 s by itself, and more while other scripts share the machine."""
    before = seconds_used(server)
    plan = ok("GET", f"/plan?week=2027-03-08&hours={hours}")
    seconds = seconds_used(server) - before
    planned = sum(order["planned_kg"] for order in plan["orders"])
    print(f"{hours} hours: {seconds:.2f} s, {planned} kg planned, cut short: {plan['is_cut_short']}")
    assert seconds < max_seconds, seconds
    return plan


@contextlib.contextmanager
def running():
    with open("server.log", "a") as log:
        server = subprocess.Popen(
            [os.environ["PROGRAM"]], env={**os.environ, "ADMIN_TOKEN": MANAGER}, stdout=log, stderr=log
        )
    try:
        for _ in range(600):
            assert server.poll() is None, open("server.log").read()
            with contextlib.suppress(OSError):
                if call("GET", "/products")[0] == 200:
                    break
            time.sleep(0.1)
        yield server
    finally:
        server.terminate()
        server.wait()
