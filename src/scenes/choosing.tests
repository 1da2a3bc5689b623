// Which searches are requested, and when a crew gets its next one.
import server/scenarios { Peers, start_command, wait, write_file }
import ../main { with_depots }
import ../samples { draft, manifest_json, one_depot_json }
import ../service
import ./depots { Depots }
import ./runs { arguments, has_row, hunt_for, rows_under, two_quick_bags }

with scenarios
with Peers = Depots {}

// ## Choosing a place

test "the last crew at work goes on to any search that still fits before the deadline" {
  with_depots(() => {
    // York is done at once. The cage's answer is seen at minute 11, and bag-2 takes 8 more.
    for place in ["bag-1", "truck-1"] { Peers.takes[place] = 0s }
    Peers.takes["cage-1"] = 10m + 50s
    (deadline, searches) = each(("1130s", 0), ("1150s", 1))
    _ = hunt_for(deadline)
    expect Peers.orders_for("bag-2").size == searches
  })
}

test "a quick search doesn't use up the time that a better one needs" {
  with_depots(() => {
    write_file("lost.json", one_depot_json(offer: 100, crews: 1, sizes: [(5, 6), (20, 20)]))

    // Both take 25 minutes, and the first one's answer may wait for a poll.
    deadline = each(22, 25, 26)
    _ = hunt_for("{deadline}m")
    expect Peers.timeline().first() == if deadline == 26 { "00 place0" } else { "00 place1" }
    expect Peers.orders_for("place1").size == 1
  })
}

test "a quick search doesn't crowd out the second of two better ones" {
  with_depots(() => {
    (offer, crews, deadline) = each((40, 1, "2h"), (100, 1, "42m"), (100, 2, "24m"))
    write_file("lost.json", one_depot_json(offer, crews, sizes: [(5, 3), (20, 8), (20, 8)]))
    _ = hunt_for(deadline)
    expect Peers.searches.values().map(search => search.order.minutes) == [20, 20]
  })
}

test "it lists ten leads, and between equal places the earlier comes first" {
  with_depots(() => {
    names = List.filled_by(11, row => "bag-{10 - row}")
    bags = names.map(name => "York {name} 5 A")
    var lost = draft(offer: 5, bags.map(bag => bag[..]))
    lost.parcels[0].held_by.reverse()
    write_file("lost.json", lost.json())
    Peers.declines.add("bag-10")
    run = hunt_for("1h")
    expect Peers.timeline() == ["00 bag-10"]
    expect rows_under(run, "Best remaining leads").map(row => row[0]) == names.first_items(10)
  })
}

test "rounding doesn't decide between equal places" {
  with_depots(() => {
    // Both bags get shares of 3/4, 3/5 and 3/7, but in different orders.
    places: List<Str> = [
      "York bag-1 5 A D E", "York bag-2 5 B C D", "York cage-1 10 E", "York cage-2 10 C",
    ]
    write_file("lost.json", manifest_json(offer: 5, places))
    leads = rows_under(hunt_for("0s"), "Best remaining leads").map(row => row[0])
    _ = hunt_for("1h")
    expect (leads, Peers.timeline()) == (["bag-1", "bag-2", "cage-1", "cage-2"], ["00 bag-1"])
  })
}

// ## Orders

test "an order lists all the parcels that its place held and that are still missing" {
  with_depots(() => {
    Peers.takes["cage-1"] = 1m
    Peers.hide("cage-1", ["B"])
    _ = hunt_for("1h")
    cage = service.Order {
      depot: "Leeds",
      place: "cage-1",
      kind: :cage,
      minutes: 10,
      parcels: ["A", "B", "C"],
    }

    expect Peers.orders_for("cage-1") == [cage, service.Order { ..cage, parcels: ["A", "C"] }]
    expect Peers.orders_for("truck-1").map(order => order.parcels) == [["C", "D"]]
  })
}

test "a second hunt's searches aren't taken for repeats of the first one's" {
  with_depots(() => {
    expect hunt_for("1h").exit_code == 1 and Peers.searches.size == 4
    expect hunt_for("1h").exit_code == 1 and Peers.searches.size == 8
  })
}

// ## Crews

test "an overdue search frees its crew, and its late answer counts" {
  with_depots(() => {
    Peers.takes["cage-1"] = 50m
    Peers.hide("cage-1", ["A"])
    run = hunt_for("1h")
    expect has_row(run, "A cage-1 Leeds") and run.stderr.contains("Leeds: cage-1: overdue\n")
    expect Peers.timeline().last() is some(last) and last.ends_with("bag-2")
  })
}

test "a search becomes overdue at twice its minutes" {
  with_depots(() => {
    // The truck is silent too, so that nothing else happens at minute 20.
    for place in ["cage-1", "truck-1"] { Peers.takes[place] = 24h }
    process = start_command(arguments("1h"))
    wait(20m - 2s)
    expect not process.stderr().contains("overdue") and Peers.orders_for("bag-2").is_empty()
    wait(4s)
    expect process.stderr().contains("cage-1: overdue") and Peers.orders_for("bag-2").size == 1
    expect process.wait_for_exit(1h) == 1
  })
}

test "a search is overdue at twice its minutes after the service first said that it's searching" {
  with_depots(() => {
    write_file("lost.json", manifest_json(offer: 2, two_quick_bags))
    Peers.takes["bag-1"] = 24h
    Peers.back_at = Clock.monotonic() + each(90s, 5m, 0s)
    _ = hunt_for("10m")
    waited = Peers.first_request_for("bag-2").arrived - Peers.first_search_of("bag-1").began
    expect 2m <= waited < 2m + 1s
  })
}

test "a crew gets no other work until its called-off search has stopped" {
  with_depots(() => {
    // Leeds has one crew, and the bag's answer calls off its search of the cage.
    Peers.hide("bag-1", ["A", "B", "C"])
    Peers.fails_first_cancel = true
    _ = hunt_for("1h")
    expect Peers.first_search_of("cage-1").canceled is some(stopped)
      and stopped <= Peers.first_search_of("bag-2").began < stopped + 1s
  })
}
