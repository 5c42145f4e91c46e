"""Takes the server's suggestions, and checks them against its next report."""


def faults(report):
    return {(found["rule"], found.get("position")) for found in report["violations"]}


def take_suggestions(server, name, path, order, query=""):
    """Takes the first suggestion of each kind, and checks that it adds no violation."""
    before = faults(server.submit(path, order, f"{name}, check"))
    swaps = server.call("GET", f"{path}/order/1/replacements?limit=20{query}", label=f"{name}, replacements")
    sets = server.call("GET", f"{path}/fills?max_tracks=8{query}", label=f"{name}, sets")["sets"]
    swapped = [swaps["replacements"][0]["track"]["id"]] + order[1:]
    assert faults(server.submit(path, swapped)) <= before
    filled = server.submit(path, order + [track["id"] for track in sets[0]["tracks"]])
    assert faults(filled) <= before and filled["seconds_left"] == sets[0]["seconds_left"] >= 0
    return filled


def take_early_sets(server, name, path, order, query=""):
    """Takes any first set before the first item and before the last, and returns the time that each leaves."""
    left = []
    for position in (1, len(order)):
        before = faults(server.submit(path, order))
        sets = server.call("GET", f"{path}/fills?max_tracks=8&before={position}{query}", label=f"{name}, sets before {position}")
        for found in sets["sets"][:1]:
            ids = [track["id"] for track in found["tracks"]]
            report = server.submit(path, order[:position - 1] + ids + order[position - 1:])
            assert faults(report) <= {(rule, at + len(ids) if at and at >= position else at) for rule, at in before}
            assert report["seconds_left"] == found["seconds_left"]
            left.append(found["seconds_left"])
    return left
