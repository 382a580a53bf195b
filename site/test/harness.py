"""Serves the built site beside a page that measures it in Chromium, and posts back its problems."""
import functools, http.server, json, os, pathlib, queue, shutil, signal, subprocess, sys, tempfile
import threading

site = pathlib.Path(__file__).resolve().parent.parent
reports = queue.Queue()


class Handler(http.server.SimpleHTTPRequestHandler):
    def do_GET(self):
        if self.path != "/check":
            return super().do_GET()
        self.reply(self.server.page.encode())

    def do_POST(self):
        reports.put(json.loads(self.rfile.read(int(self.headers["Content-Length"]))))
        self.reply(b"")

    def reply(self, body):
        self.send_response(200)
        self.send_header("Content-Type", "text/html; charset=utf-8")
        self.end_headers()
        self.wfile.write(body)

    def log_message(self, *_):
        pass


def check(page, *more_flags):
    handler = functools.partial(Handler, directory=os.environ["SITE"])
    server = http.server.ThreadingHTTPServer(("127.0.0.1", 0), handler)
    server.page = page
    threading.Thread(target=server.serve_forever, daemon=True).start()

    chromium = os.environ.get("CHROME_PATH") or os.environ.get("CHROME") or shutil.which("chromium")
    if not chromium:
        sys.exit("This needs Chromium, on PATH or in CHROME_PATH.")

    with tempfile.TemporaryDirectory(ignore_cleanup_errors=True) as profile:
        flags = ["--headless", "--hide-scrollbars", "--disable-background-networking", *more_flags]
        if os.environ.get("STET_NO_BROWSER_SANDBOX") == "1":  # The page tests go by this too.
            flags.append("--no-sandbox")
        address = f"http://127.0.0.1:{server.server_port}/check"
        browser = subprocess.Popen(
            [chromium, *flags, f"--user-data-dir={profile}", address],
            stdout=subprocess.DEVNULL,
            stderr=subprocess.DEVNULL,
            start_new_session=True,
        )
        try:
            problems = reports.get(timeout=120)
        except queue.Empty:
            problems = ["Chromium sent no measurements."]
        finally:
            os.killpg(browser.pid, signal.SIGKILL)
            browser.wait()

    if problems:
        sys.exit("\n".join(problems))
