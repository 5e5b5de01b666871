"""Opens the built site in Chromium, for the scripts beside this file."""
import contextlib, fcntl, functools, http.server, json, os, signal, subprocess, sys, tempfile
import threading

# These run in the page.
HELPERS = """
var sleep = ms => new Promise(done => setTimeout(done, ms));
var until = async is_so => { while (!is_so()) await sleep(50); };
var all = selector => [...document.querySelectorAll(selector)];
var is_painted = canvas => canvas.toDataURL() != canvas.cloneNode().toDataURL();
var press = async name => {
  all("button, input").find(it => (it.ariaLabel ?? it.textContent.trim()) == name).click();
  await sleep(500);
};
"""


class Files(http.server.SimpleHTTPRequestHandler):
    def log_message(self, *_):
        pass


class Tab:
    def __init__(self, commands, replies):
        self.commands, self.replies, self.unread, self.sent = commands, replies, b"", 0
        target = self.call("Target.createTarget", url="about:blank")
        self.session = self.call("Target.attachToTarget", flatten=True, **target)

    def call(self, method, session={}, **params):
        self.sent += 1
        message = dict(id=self.sent, method=method, params=params, **session)
        os.write(self.commands, json.dumps(message).encode() + b"\0")
        while True:
            while b"\0" not in self.unread:
                self.unread += os.read(self.replies, 1 << 20) or sys.exit("Chromium has gone")
            line, self.unread = self.unread.split(b"\0", 1)
            reply = json.loads(line)
            if reply.get("id") == self.sent:
                assert "result" in reply and "exceptionDetails" not in reply["result"], reply
                return reply["result"]

    def run(self, script):
        options = dict(expression=script, awaitPromise=True, returnByValue=True)
        return self.call("Runtime.evaluate", self.session, **options)["result"].get("value")


@contextlib.contextmanager
def walk_in():
    files = functools.partial(Files, directory=os.environ["SITE"])
    server = http.server.ThreadingHTTPServer(("127.0.0.1", 0), files)
    threading.Thread(target=server.serve_forever, daemon=True).start()

    # Chromium reads commands from descriptor 3, and replies on 4.
    (heard, commands), (replies, said) = os.pipe(), os.pipe()
    ends = [fcntl.fcntl(end, fcntl.F_DUPFD_CLOEXEC, 10) for end in (heard, said)]

    # It has no sandbox for root.
    sandbox = ["--no-sandbox"] if os.geteuid() == 0 else []
    with tempfile.TemporaryDirectory(ignore_cleanup_errors=True) as profile:
        browser = subprocess.Popen(
            [os.environ.get("CHROME_PATH") or os.environ.get("CHROME") or "chromium", "--headless",
             "--remote-debugging-pipe", "--force-prefers-reduced-motion", "--window-size=1280,900",
             f"--user-data-dir={profile}"] + sandbox,
            preexec_fn=lambda: (os.dup2(ends[0], 3), os.dup2(ends[1], 4)),
            close_fds=False, stderr=subprocess.DEVNULL)
        for end in [heard, said] + ends:
            os.close(end)
        try:
            tab = Tab(commands, replies)
            tab.call("Page.navigate", tab.session, url=f"http://127.0.0.1:{server.server_port}/")
            tab.run(HELPERS + "until(() => all('canvas')[0] && all('canvas').every(is_painted))")
            yield tab
        finally:
            browser.terminate()
            browser.wait()


def give_up_after(seconds):
    signal.signal(signal.SIGALRM, lambda *_: sys.exit("the page took too long"))
    signal.alarm(seconds)
