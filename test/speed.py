#!/usr/bin/env python3
"""Times the built page in Chromium with 200 full orders. A page test's clock is only simulated."""
import functools, http.server, itertools, json, os, shutil, subprocess, tempfile, threading
from statistics import median

LIMITS_MS = {"Reverse": 250, "Down": 250, "Suggest": 2000, "Do it": 250, "Undo": 250}

# The owner has set no limit for applying a sheet's text, so this one only catches a big slowdown.
APPLY_LIMIT_MS = 600

SESSION = """async (labels) => {
  const drawn = () => new Promise(done => requestAnimationFrame(() => setTimeout(done)))
  const button = label => [...document.querySelectorAll("button")]
    .find(it => (it.ariaLabel ?? it.textContent.trim()) == label)
  const enter = text => {
    const field = document.querySelector("textarea")
    field.value = text
    field.dispatchEvent(new InputEvent("input", { bubbles: true }))
  }
  const press = async label => {
    const start = performance.now()
    button(label).click()
    await drawn()
    return performance.now() - start
  }

  while (!button("Edit orders")) await drawn()
  await press("Edit orders")
  const bays = [..."ABCDEF"].flatMap(aisle => [1, 2, 3, 4].map(n => aisle + n)).join(" ")
  enter(Array.from({ length: 200 }, (_, i) => `Order ${i + 1}: ${bays}`).join("\\n"))
  await press("Apply")
  const totals = document.querySelector(".totals").textContent

  const times = []
  for (let round = 0; round < 5; round++) {
    for (const label of labels) times.push([label, await press(label)])
  }
  for (const zone of ["Amber", "Green", "Blue", "Amber", "Green"]) {
    await press("Sheet as text")
    enter(`${zone}: ${zone == "Green" ? bays.split(" ").reverse().join(" ") : bays}`)
    times.push(["Apply", await press("Apply")])
  }
  return { totals, times, notice: document.querySelector(".notice").textContent }
}"""


class Site(http.server.SimpleHTTPRequestHandler):
    def log_message(self, *_):
        pass


def run_session(browser, address):
    ids = itertools.count(1)

    def receive(is_wanted):
        while True:
            text = b"".join(iter(lambda: browser.stdout.read(1) or b"\0", b"\0"))
            if is_wanted(message := json.loads(text)):
                return message

    def call(method, session={}, **params):
        request = {"id": next(ids), "method": method, "params": params, **session}
        browser.stdin.write(json.dumps(request).encode() + b"\0")
        browser.stdin.flush()
        return receive(lambda message: message.get("id") == request["id"])["result"]

    tab = call("Target.createTarget", url="about:blank")
    session = call("Target.attachToTarget", flatten=True, **tab)
    call("Page.enable", session)
    call("Page.navigate", session, url=address)
    receive(lambda message: message.get("method") == "Page.loadEventFired")
    code = f"({SESSION})({json.dumps(list(LIMITS_MS))})"
    answer = call("Runtime.evaluate", session, expression=code, awaitPromise=True, returnByValue=True)
    call("Browser.close")
    browser.wait()
    assert "exceptionDetails" not in answer, answer
    return answer["result"]["value"]


site = functools.partial(Site, directory=os.environ["SITE"])
server = http.server.ThreadingHTTPServer(("127.0.0.1", 0), site)
threading.Thread(target=server.serve_forever, daemon=True).start()
chromium = os.environ.get("CHROME_PATH") or shutil.which("chromium")
with tempfile.TemporaryDirectory(ignore_cleanup_errors=True) as profile:
    # Chromium takes its commands on descriptor 3, and answers on 4.
    browser = subprocess.Popen(
        ["sh", "-c", 'exec timeout 120 "$@" 3<&0 4>&1 >/dev/null 2>&1', "sh", chromium, "--headless",
         "--no-sandbox", "--remote-debugging-pipe", "--disable-background-networking",
         "--window-size=1400,1000", f"--user-data-dir={profile}"],
        stdin=subprocess.PIPE, stdout=subprocess.PIPE)
    try:
        result = run_session(browser, f"http://127.0.0.1:{server.server_port}/")
    finally:
        browser.terminate()

assert "1200 → 1200" in result["totals"] and "40800 → 40800 m" in result["totals"], result["totals"]
assert result["notice"].startswith("Changed the sheet."), result["notice"]
limits = {**LIMITS_MS, "Apply": APPLY_LIMIT_MS}
medians = {label: median(ms for it, ms in result["times"] if it == label) for label in limits}
print(", ".join(f"{label} {ms:.0f} ms" for label, ms in medians.items()))
assert all(medians[label] < limit for label, limit in limits.items()), limits
