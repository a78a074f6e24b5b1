#!/usr/bin/env python3
# Runs the built server with real sockets and files. A fleet clears a county across a kill, starts
# are refused, and trucks ask for runs on the largest map, with and without closed roads, and at
# other salt rates. The test runner sets PROGRAM and PORT.
import contextlib, os, re, select, socket, subprocess, time

HOST, PORT = "127.0.0.1", int(os.environ["PORT"])
SALT_PER_KM = {"main": 60, "secondary": 45, "local": 30}
FULL_LOAD = 3000


class Radio:
    def __init__(self, name):
        self.name, self.number = name, 0
        self.position, self.salt, self.finished = 1, FULL_LOAD, "-"
        self.socket = socket.socket(socket.AF_INET, socket.SOCK_DGRAM)
        self.socket.settimeout(60)

    def send(self, command):
        self.number += 1
        self.request = f"secret-token-of-{self.name} {self.number} {command}".encode()
        self.repeat()

    def send_report(self):
        self.send(f"NEXT {self.finished} {self.position} {self.salt}")

    def repeat(self):
        self.socket.sendto(self.request, (HOST, PORT))

    def receive(self):
        reply = self.socket.recv(2000)
        assert len(reply) <= 160, reply
        number, *words = reply.decode().split()
        assert int(number) == self.number, reply
        return words

    def ask(self, command):
        self.send(command)
        return " ".join(self.receive())

    def obey(self, words):
        """Does as the answer says, and returns the salt that it spreads."""
        assert words[0] in ("RUN", "DRIVE", "REFILL", "WAIT"), words
        if "DRIVE" in words or "PLOW" in words:
            self.position = int(words[-1][1:])
        if words[0] == "REFILL" and self.position == int(words[1]):
            self.salt = FULL_LOAD
        self.finished = self.number if words[0] == "RUN" else "-"
        spread = int(words[1][:-2]) if words[0] == "RUN" else 0
        assert spread <= self.salt, words
        self.salt -= spread
        return spread


def write_grid(width, height):
    """Writes a map, and returns the salt that all of its lanes take."""
    lines = [f"junction {i + 1} {i % width * 400} {i // width * 400}" for i in range(width * height)]
    lines += ["depot 1", f"depot {width * height}"]
    salt = 0
    for i in range(width * height):
        x, y = i % width, i // width
        for is_inside, step, row in [(x + 1 < width, 1, y), (y + 1 < height, width, x)]:
            if is_inside:
                priority = "main" if row % 8 == 0 else "secondary" if row % 4 == 0 else "local"
                meters = 400 + i * 7919 % 50
                lines.append(f"road {i + 1} {i + 1 + step} {priority} {meters}")
                salt += 2 * -(-meters * SALT_PER_KM[priority] // 1000)
    with open("map", "w") as file:
        file.write("\n".join(lines))
    return salt


def new_radios(truck_count):
    trucks = [Radio(f"plow{i}") for i in range(truck_count)]
    with open("tokens", "w") as file:
        file.write("office 1 secret-token-of-office\n")
        file.writelines(f"{truck.name} 0 secret-token-of-{truck.name}\n" for truck in trucks)
    return Radio("office"), trucks


def command(data, tokens="tokens", port=PORT):
    options = ["--listen", f"{HOST}:{port}", "--map", "map", "--tokens", tokens, "--data", data]
    return [os.environ["PROGRAM"], *options]


@contextlib.contextmanager
def server(data, tokens="tokens", stdin=None):
    process = subprocess.Popen(command(data, tokens), stdin=stdin, stdout=subprocess.PIPE)
    try:
        assert process.stdout.readline().startswith(b"listening on")
        yield process
    finally:
        process.kill()
        process.wait()


def refused_start(data, exit_code=2, port=PORT, env=None):
    """Expects the server not to start, and returns its errors."""
    result = subprocess.run(command(data, port=port), env=env, capture_output=True, timeout=60)
    assert result.returncode == exit_code, result
    return result.stderr.decode()


def ask_together(trucks):
    for truck in trucks:
        truck.send_report()
    return [truck.receive() for truck in trucks]


def clear_a_county():
    salt_needed = write_grid(30, 30)
    office, trucks = new_radios(30)
    with server("county"):
        assert office.ask("SNOW 50") == "OK"
        answers = ask_together(trucks)

    with server("county") as process:
        for truck, answer in zip(trucks, answers):
            truck.repeat()
            assert truck.receive() == answer

        salt_spread = 0
        while any(answer != ["WAIT"] for answer in answers):
            assert trucks[0].number < 50, "the county is taking too long to clear"
            salt_spread += sum(truck.obey(answer) for truck, answer in zip(trucks, answers))
            answers = ask_together(trucks)

        # Every lane was plowed, and none twice.
        assert office.ask("STATUS") == "LANES 0 waiting 0 held"
        assert salt_spread == salt_needed
        process.terminate()
        assert process.wait(10) == 0


def take_tokens_from_a_pipe():
    write_grid(2, 2)
    office, _ = new_radios(1)
    with subprocess.Popen(["cat", "tokens"], stdout=subprocess.PIPE) as cat:
        with server("piped", "/dev/stdin", cat.stdout):
            assert office.ask("SNOW 50") == "OK"


def refuse_data_that_is_in_use_or_missing():
    with open("map", "w") as file:
        file.write("junction 1 0 0\njunction 2 2000 0\njunction 3 4000 0\ndepot 1\n")
        file.write("road 1 2 main 2000\nroad 2 3 main 2000\n")
    office, (truck,) = new_radios(1)
    with server("shared"):
        assert office.ask("SNOW 40") == "OK"
        assert truck.ask("NEXT - 1 1000") == "RUN 480kg PLOW E3 U1"
        refused_start("shared", exit_code=3, port=PORT + 1)
        truck.repeat()
        assert truck.receive() == "RUN 480kg PLOW E3 U1".split()

    refused_start("missing", env={**os.environ, "DATA_THERE": "1"})
    assert not os.path.exists("missing")


def use_the_largest_map():
    write_grid(369, 271)  # 99,999 junctions
    office, trucks = new_radios(10)
    with server("largest"):
        assert office.ask("SNOW 1000") == "OK"
        for i, truck in enumerate(trucks):
            truck.position, truck.salt = 99_999 - 11_000 * i, 99_999
        trucks[-1].salt = 0

        began = time.monotonic()
        kinds = [answer[0] for answer in ask_together(trucks)]
        print(f"ten requests on the largest map took {time.monotonic() - began:.1f} s")
        assert kinds == ["RUN"] * 9 + ["REFILL"], kinds
        assert office.ask("STATUS").startswith("LANES ")
        ask_behind_a_faulty_radio(trucks[0], trucks[1])

    # The runs that are out fit this map, but not one with the same numbers in other rows.
    with server("largest"):
        assert " RUN plow2 1 " in office.ask("STATUS plow2")
        assert office.ask("STATUS Plow2") == "ERR truck"
    write_grid(271, 369)
    errors = refused_start("largest")
    assert all(f"run 1 of {truck.name}\n" in errors for truck in trucks[2:9]), errors


def close_roads_on_the_largest_map():
    write_grid(369, 271)
    office, (blocked, cornered, empty) = new_radios(3)
    with server("closed"):
        assert office.ask("SNOW 1000") == "OK"
        for road in ["1 2", "1 370", "99631 99632", "99631 99262"]:  # the first depot, and a corner
            assert office.ask(f"CLOSE {road}") == "OK"

        began = time.monotonic()
        assert blocked.ask("BLOCKED - 50000 50001 99999").startswith("RUN ")
        assert cornered.ask("NEXT - 99631 99999") == "STRANDED"
        assert empty.ask("NEXT - 2 0").startswith("REFILL 99999 200kg DRIVE ")
        print(f"three requests around closed roads took {time.monotonic() - began:.1f} s")
        assert " held 10 closed RUN plow0 1 " in office.ask("STATUS")

    with server("closed"):
        assert office.ask("CLOSED 2") == "CLOSED 5 50000-50001 99262-99631 99631-99632"
    write_grid(271, 369)
    errors = refused_start("closed")
    assert re.findall("closed road (.*)", errors) == ["1-370", "99262-99631"], errors


def change_the_rate_on_the_largest_map():
    write_grid(369, 271)
    office, (heavy, light) = new_radios(2)
    with server("rates"):
        assert office.ask("SNOW 1000") == "OK"
        assert office.ask("RATE 300") == "OK"
        heavy_run = heavy.ask("NEXT - 99999 99999")
        assert re.match(r"RUN \d+kg 300% ", heavy_run), heavy_run
        assert office.ask("RATE 25") == "OK"
        light_run = light.ask("BLOCKED - 50000 50001 99999")
        assert re.match(r"RUN \d+kg 25% ", light_run), light_run

    # Each run fits the map at its own rate.
    with server("rates"):
        assert office.ask("RATE") == "RATE 25"
        for truck, run in [(heavy, heavy_run), (light, light_run)]:
            truck.repeat()
            assert truck.receive() == run.split()


def refuse_a_slip_on_the_largest_map():
    write_grid(369, 271)
    new_radios(1)
    with open("map", "a+") as file:
        file.write("\noneway 1 99999 main 91000")  # The straight line is 182,570 m.
        file.seek(0)
        last_line = len(file.readlines())
    errors = refused_start("slip")
    assert f"line {last_line}: " in errors, errors


def ask_behind_a_faulty_radio(faulty, other):
    for _ in range(20):
        faulty.send_report()
    assert other.ask("PARK -") == "OK"

    served_first = 0
    while select.select([faulty.socket], [], [], 0)[0]:
        faulty.socket.recv(2000)
        served_first += 1
    assert served_first < 10, f"a truck waited for {served_first} of another's requests"


clear_a_county()
take_tokens_from_a_pipe()
refuse_data_that_is_in_use_or_missing()
use_the_largest_map()
close_roads_on_the_largest_map()
change_the_rate_on_the_largest_map()
refuse_a_slip_on_the_largest_map()
