"""Runs the built server for a script, and talks to it. The test runner sets PROGRAM and PORT."""
import os, socket, subprocess, time

PORT = int(os.environ["PORT"])


class Server:
    """Runs for the length of a `with` block, and keeps its data in `folder`."""

    def __init__(self, folder):
        self.command = [os.environ["PROGRAM"], "--port", str(PORT), "--data", folder]

    def __enter__(self):
        self.start()
        return self

    def __exit__(self, *_):
        self.kill()

    def start(self):
        self.process = subprocess.Popen(self.command, stdout=subprocess.PIPE)
        assert self.process.stdout.readline().startswith(b"listening"), "the server didn't start"

    def kill(self):
        self.process.kill()
        self.process.wait()

    def restart(self):
        """Kills it, so that only what it has saved comes back."""
        self.kill()
        self.start()

    def stop(self):
        self.process.terminate()
        assert self.process.wait(20) == 0, "the server didn't stop cleanly"


class Client:
    def __init__(self, timeout=200):
        self.socket = socket.create_connection(("127.0.0.1", PORT), timeout=timeout)
        self.replies = self.socket.makefile()

    def ask(self, line):
        self.socket.sendall(f"{line}\n".encode())
        return self.replies.readline().strip()

    def accept(self, lines):
        for at in range(0, len(lines), 200):
            batch = lines[at : at + 200]
            self.socket.sendall("".join(f"{line}\n" for line in batch).encode())
            for line in batch:
                reply = self.replies.readline()
                assert reply.startswith("OK"), f"{line} gave {reply}"

    def rows(self, view):
        count = int(self.ask(f"CURSOR c {view}").removeprefix("OK rows="))
        rows = []
        while len(rows) < count:
            size = int(self.ask("FETCH c 1000").split()[1].removeprefix("rows="))
            rows += [self.replies.readline().split() for _ in range(size)]
        return rows


def measured(work):
    """Returns what `work` does, and the seconds that it took."""
    began = time.time()
    return work(), time.time() - began


def timed(label, work):
    result, seconds = measured(work)
    print(f"{label} {seconds:.2f} s", flush=True)
    return result
