// The report that a journal gives, and the journals that are refused. These runs call nobody.
import server/scenarios { CommandResult, Peers }
import ../main { with_depots }
import ../samples { bag_and_truck, draft, leeds_and_york, manifest_json, two_bags_and_a_truck }
import ./depots { Depots }
import ./lines { done_line, end_line, rejected_line, request_line }
import ./runs { run_idle, two_bags, warning }

with scenarios
with Peers = Depots {}

// ## Finds and words

test "a run starts from the journal's finds, finished searches and minutes" {
  with_depots(() => {
    lines: List<Text> = [
      request_line("s1", "bag-1"),
      done_line("s1", ["A"]),
      request_line("s2", "bag-2"),
      done_line("s2", []),
    ]
    stdout = """
      Found 1 of 3 parcels.

      Parcels found
        parcel  place  depot
        A       bag-1  Leeds

      Places checked
        place  depot  minutes  result
        bag-1  Leeds        5  found A
        bag-2  Leeds        5  found nothing

      Searches that weren't finished: none

      Best remaining leads
        place    depot  score  last search      could hold
        truck-1  York    1.00  never requested  B, C
        bag-1    Leeds   0.43  found A          B
        bag-2    Leeds   0.08  found nothing    C

      Still missing
        parcel  held by
        B       bag-1, truck-1
        C       bag-2, truck-1

      Depot minutes
        depot  offered  requested  left
        Leeds       30         10    20
        York        20          0    20

      """
    expect run_idle(two_bags_and_a_truck(), lines, "0s") == CommandResult { exit_code: 1, stdout }
  })
}

test "searches are listed in the order of their requests, and worded in that of their ends" {
  with_depots(() => {
    places: List<Str> = [
      "Leeds bag-1 5 A B",
      "Leeds bag-2 5 A",
      "Leeds cage-1 10 A",
      "York bag-3 5 B",
      "York cage-2 10 C",
      "York truck-1 20 C",
    ]
    lost = draft(offer: 40, places, crews: 3).offering("York", 45).json()
    lines: List<Text> = [
      request_line("s1", "bag-1"),
      request_line("s2", "bag-2"),
      request_line("s3", "cage-1", 10),
      request_line("s4", "bag-3", 5, "York"),
      request_line("s5", "cage-2", 10, "York"),
      request_line("s6", "truck-1", 20, "York"),
      end_line("s4", "canceled"),
      end_line("s5", "declined"),
      rejected_line("s6", 403, is_charged: true),
      done_line("s2", ["Z", "A"]),
      end_line("s3", "canceled"),
      done_line("s1", ["A", "B"]),
    ]
    stdout = """
      Found 2 of 3 parcels.

      Parcels found
        parcel  place  depot
        A       bag-2  Leeds
        B       bag-1  Leeds

      Places checked
        place  depot  minutes  result
        bag-1  Leeds        5  found B; also reported A
        bag-2  Leeds        5  found A

      Searches that weren't finished
        place    depot  minutes  reason
        cage-1   Leeds       10  no longer needed
        bag-3    York         5  no answer
        cage-2   York        10  declined
        truck-1  York        20  rejected (403)

      Best remaining leads
        place    depot  score  last search     could hold
        cage-2   York    0.33  declined        C
        truck-1  York    0.33  rejected (403)  C

      Still missing
        parcel  held by
        C       cage-2, truck-1

      Depot minutes
        depot  offered  requested  left
        Leeds       40         20    20
        York        45         35    10

      """
    expect run_idle(lost, lines, "0s") == CommandResult { exit_code: 1, stdout }
  })
}

test "a journal's search reads `found nothing` only if its list was empty" {
  with_depots(() => {
    lost = manifest_json(offer: 15, ["Leeds bag-1 5 nothing B", "Leeds bag-2 5 B"])
    lines: List<Text> = [
      request_line("s1", "bag-1"),
      done_line("s1", ["nothing"]),
      request_line("s2", "bag-2"),
      done_line("s2", ["Z"]),
      request_line("s3", "bag-1"),
      done_line("s3", ["nothing"]),
    ]
    stdout = """
      Found 1 of 2 parcels.

      Parcels found
        parcel   place  depot
        nothing  bag-1  Leeds

      Places checked
        place  depot  minutes  result
        bag-1  Leeds        5  found "nothing"
        bag-2  Leeds        5  found nothing new
        bag-1  Leeds        5  found nothing new

      Searches that weren't finished: none

      Best remaining leads
        place  depot  score  last search        could hold
        bag-1  Leeds   0.31  found nothing new  B
        bag-2  Leeds   0.14  found nothing new  B

      Still missing
        parcel  held by
        B       bag-1, bag-2

      Depot minutes
        depot  offered  requested  left
        Leeds       15         15     0

      """
    expect run_idle(lost, lines, "2h") == CommandResult { exit_code: 1, stdout }
  })
}

test "a name that's repeated counts once, and a find counts in a place that never held it" {
  with_depots(() => {
    places: List<Str> = ["Leeds bag-1 5 B", "Leeds bag-2 5 B", "York cage-1 10 A"]
    var lost = draft(offer: 30, places).offering("York", 0)
    lost.parcels[1].held_by.push("bag-1")
    lost.add_parcel("C", held_by: [])
    lines: List<Text> = [request_line("s1", "bag-2"), done_line("s1", ["A", "A"])]
    stdout = """
      Found 1 of 3 parcels.

      Parcels found
        parcel  place  depot
        A       bag-2  Leeds

      Places checked
        place  depot  minutes  result
        bag-2  Leeds        5  found A

      Searches that weren't finished: none

      Best remaining leads
        place  depot  score  last search      could hold
        bag-2  Leeds   0.53  found A          B
        bag-1  Leeds   0.24  never requested  B

      Still missing
        parcel  held by
        B       bag-1, bag-2
        C

      Depot minutes
        depot  offered  requested  left
        Leeds       30          5    25
        York         0          0     0

      """
    expect run_idle(lost.json(), lines, "0s") == CommandResult { exit_code: 1, stdout }
  })
}

test "in a place that nothing needs, only a rejected search keeps its own words" {
  with_depots(() => {
    lost = manifest_json(offer: 15, ["Leeds bag-1 5", "Leeds bag-2 5 B"])
    lines: List<Text> = [
      request_line("s1", "bag-1"),
      end_line("s1", "declined"),
      request_line("s2", "bag-1"),
      rejected_line("s2", 422, is_charged: false),
      request_line("s3", "bag-1"),
      rejected_line("s3", 409, is_charged: true),
      request_line("s4", "bag-1"),
    ]
    stdout = """
      Found 0 of 1 parcel.

      Parcels found: none

      Places checked: none

      Searches that weren't finished
        place  depot  minutes  reason
        bag-1  Leeds        5  no longer needed
        bag-1  Leeds        0  rejected (422)
        bag-1  Leeds        5  rejected (409)
        bag-1  Leeds        5  no longer needed

      Best remaining leads
        place  depot  score  last search      could hold
        bag-2  Leeds   0.50  never requested  B

      Still missing
        parcel  held by
        B       bag-2

      Depot minutes
        depot  offered  requested  left
        Leeds       15         15     0

      """
    stderr = "{warning}, so the depot may still be searching\n"
    expect run_idle(lost, lines, "0s") == CommandResult { exit_code: 1, stdout, stderr }
  })
}

// ## Minutes that stay charged

fn declined_truck_and_empty_bag() -> List<Text> {
  [
    request_line("s1", "truck-1", 20),
    end_line("s1", "declined"),
    request_line("s2", "bag-1"),
    done_line("s2", []),
  ]
}

test "a declined place isn't tried again if the offer has too little left" {
  with_depots(() => {
    stdout = """
      Found 0 of 2 parcels.

      Parcels found: none

      Places checked
        place  depot  minutes  result
        bag-1  Leeds        5  found nothing

      Searches that weren't finished
        place    depot  minutes  reason
        truck-1  Leeds       20  declined

      Best remaining leads
        place    depot  score  last search    could hold
        truck-1  Leeds   1.28  declined       A, B
        bag-1    Leeds   0.08  found nothing  A

      Still missing
        parcel  held by
        A       bag-1, truck-1
        B       truck-1

      Depot minutes
        depot  offered  requested  left
        Leeds       30         25     5

      """
    expect run_idle(bag_and_truck(offer: 30), declined_truck_and_empty_bag(), "2h")
      == CommandResult { exit_code: 1, stdout }
  })
}

test "a journal with more minutes than a depot offers is refused" {
  with_depots(() => {
    tail = each("\n", "", "\n\{\"id")
    stderr = "parcel-hunt: hunt.jsonl: it has more minutes for Leeds than the manifest offers\n"
    expect run_idle(bag_and_truck(offer: 24), declined_truck_and_empty_bag(), "2h", tail)
      == CommandResult { exit_code: 2, stderr }
  })
}

test "a rejected search keeps its charge unless its line says otherwise" {
  with_depots(() => {
    lines: List<Text> = [
      request_line("s1", "bag-1"),
      request_line("s2", "truck-1", 20, "York"),
      rejected_line("s1", 403, is_charged: false),
      rejected_line("s2", 403, is_charged: true),
    ]
    stdout = """
      Found 0 of 2 parcels.

      Parcels found: none

      Places checked: none

      Searches that weren't finished
        place    depot  minutes  reason
        bag-1    Leeds        0  rejected (403)
        truck-1  York        20  rejected (403)

      Best remaining leads
        place    depot  score  last search      could hold
        truck-1  York    1.00  rejected (403)   A, B
        bag-1    Leeds   0.25  rejected (403)   A
        bag-2    Leeds   0.25  never requested  B

      Still missing
        parcel  held by
        A       bag-1, truck-1
        B       bag-2, truck-1

      Depot minutes
        depot  offered  requested  left
        Leeds       10          0    10
        York        20         20     0

      """
    expect run_idle(leeds_and_york(10, 20), lines, "0s") == CommandResult { exit_code: 1, stdout }
  })
}

test "a rejected search that kept its charge still counts against the offer" {
  with_depots(() => {
    lines: List<Text> = [
      request_line("s1", "bag-1"),
      rejected_line("s1", 403, is_charged: false),
      request_line("s2", "bag-1"),
      rejected_line("s2", 403, is_charged: true),
      request_line("s3", "bag-2"),
      done_line("s3", ["B"]),
    ]
    stderr = "parcel-hunt: hunt.jsonl: it has more minutes for Leeds than the manifest offers\n"
    expect run_idle(leeds_and_york(5, 20), lines, "0s") == CommandResult { exit_code: 2, stderr }
  })
}

// ## Minutes that came back

test "minutes that came back can be spent again, however often they do" {
  with_depots(() => {
    lines: List<Text> = [
      request_line("s1", "bag-1"),
      rejected_line("s1", 404, is_charged: false),
      request_line("s2", "bag-1"),
      rejected_line("s2", 401, is_charged: false),
      request_line("s3", "bag-1"),
      done_line("s3", ["A"]),
      request_line("s4", "bag-2"),
      done_line("s4", ["B"]),
    ]
    stdout = """
      Found 2 of 2 parcels.

      Parcels found
        parcel  place  depot
        A       bag-1  Leeds
        B       bag-2  Leeds

      Places checked
        place  depot  minutes  result
        bag-1  Leeds        5  found A
        bag-2  Leeds        5  found B

      Searches that weren't finished
        place  depot  minutes  reason
        bag-1  Leeds        0  rejected (404)
        bag-1  Leeds        0  rejected (401)

      Best remaining leads: none

      Still missing: none

      Depot minutes
        depot  offered  requested  left
        Leeds       10         10     0
        York        20          0    20

      """
    expect run_idle(leeds_and_york(10, 20), lines, "0s") == CommandResult { stdout }
  })
}

test "an offer can be lowered to nothing if all its minutes came back" {
  with_depots(() => {
    lines: List<Text> = [
      request_line("s1", "truck-1", 20, "York"),
      request_line("s2", "bag-1"),
      rejected_line("s1", 404, is_charged: false),
      done_line("s2", []),
      request_line("s3", "bag-2"),
      end_line("s3", "declined"),
    ]
    stdout = """
      Found 0 of 2 parcels.

      Parcels found: none

      Places checked
        place  depot  minutes  result
        bag-1  Leeds        5  found nothing

      Searches that weren't finished
        place    depot  minutes  reason
        truck-1  York         0  rejected (404)
        bag-2    Leeds        5  declined

      Best remaining leads
        place    depot  score  last search     could hold
        truck-1  York    1.12  rejected (404)  A, B
        bag-2    Leeds   0.25  declined        B
        bag-1    Leeds   0.08  found nothing   A

      Still missing
        parcel  held by
        A       bag-1, truck-1
        B       bag-2, truck-1

      Depot minutes
        depot  offered  requested  left
        Leeds       10         10     0
        York         0          0     0

      """
    expect run_idle(leeds_and_york(10, 0), lines, "0s") == CommandResult { exit_code: 1, stdout }
  })
}

test "an offer can be lowered to what's requested, though more was once open" {
  with_depots(() => {
    lines: List<Text> = [
      request_line("s1", "bag-1"),
      request_line("s2", "bag-2"),
      done_line("s2", ["B"]),
      rejected_line("s1", 422, is_charged: false),
    ]
    stdout = """
      Found 1 of 2 parcels.

      Parcels found
        parcel  place  depot
        B       bag-2  Leeds

      Places checked
        place  depot  minutes  result
        bag-2  Leeds        5  found B

      Searches that weren't finished
        place  depot  minutes  reason
        bag-1  Leeds        0  rejected (422)

      Best remaining leads
        place    depot  score  last search      could hold
        bag-1    Leeds   0.33  rejected (422)   A
        truck-1  York    0.33  never requested  A

      Still missing
        parcel  held by
        A       bag-1, truck-1

      Depot minutes
        depot  offered  requested  left
        Leeds        5          5     0
        York        20          0    20

      """
    expect run_idle(leeds_and_york(5, 20), lines, "0s") == CommandResult { exit_code: 1, stdout }
  })
}

test "an unsent search gives its minutes back, and a canceled one doesn't" {
  with_depots(() => {
    lines: List<Text> = [
      request_line("s1", "bag-1"),
      request_line("s2", "truck-1", 20, "York"),
      end_line("s1", "unsent"),
      end_line("s2", "canceled"),
    ]
    stdout = """
      Found 0 of 2 parcels.

      Parcels found: none

      Places checked: none

      Searches that weren't finished
        place    depot  minutes  reason
        bag-1    Leeds        0  not sent
        truck-1  York        20  no answer

      Best remaining leads
        place    depot  score  last search      could hold
        truck-1  York    1.00  no answer        A, B
        bag-1    Leeds   0.25  not sent         A
        bag-2    Leeds   0.25  never requested  B

      Still missing
        parcel  held by
        A       bag-1, truck-1
        B       bag-2, truck-1

      Depot minutes
        depot  offered  requested  left
        Leeds       10          0    10
        York        20         20     0

      """
    expect run_idle(leeds_and_york(10, 20), lines, "0s") == CommandResult { exit_code: 1, stdout }
  })
}

test "an unsent search's minutes can be spent again, and it reads so even if it wasn't needed" {
  with_depots(() => {
    lines: List<Text> = [
      request_line("s1", "bag-1"),
      end_line("s1", "unsent"),
      request_line("s2", "bag-1"),
      request_line("s3", "truck-1", 20, "York"),
      request_line("s4", "bag-2"),
      done_line("s2", ["A"]),
      done_line("s4", ["B"]),
      end_line("s3", "unsent"),
    ]
    stdout = """
      Found 2 of 2 parcels.

      Parcels found
        parcel  place  depot
        A       bag-1  Leeds
        B       bag-2  Leeds

      Places checked
        place  depot  minutes  result
        bag-1  Leeds        5  found A
        bag-2  Leeds        5  found B

      Searches that weren't finished
        place    depot  minutes  reason
        bag-1    Leeds        0  not sent
        truck-1  York         0  not sent

      Best remaining leads: none

      Still missing: none

      Depot minutes
        depot  offered  requested  left
        Leeds       10         10     0
        York        20          0    20

      """
    expect run_idle(leeds_and_york(10, 20), lines, "0s") == CommandResult { stdout }
  })
}

test "unsent searches need no room in an offer, and aren't picked up" {
  with_depots(() => {
    lines: List<Text> = [
      request_line("s1", "truck-1", 20, "York"),
      request_line("s2", "bag-2"),
      end_line("s2", "unsent"),
      end_line("s1", "unsent"),
    ]
    stdout = """
      Found 0 of 2 parcels.

      Parcels found: none

      Places checked: none

      Searches that weren't finished
        place    depot  minutes  reason
        truck-1  York         0  not sent
        bag-2    Leeds        0  not sent

      Best remaining leads
        place    depot  score  last search      could hold
        truck-1  York    1.00  not sent         A, B
        bag-1    Leeds   0.25  never requested  A
        bag-2    Leeds   0.25  not sent         B

      Still missing
        parcel  held by
        A       bag-1, truck-1
        B       bag-2, truck-1

      Depot minutes
        depot  offered  requested  left
        Leeds        0          0     0
        York         0          0     0

      """
    expect run_idle(leeds_and_york(0, 0), lines, "2h") == CommandResult { exit_code: 1, stdout }
  })
}

// ## Bad lines

test "a journal that ends a search twice, or has the wrong minutes, is refused" {
  with_depots(() => {
    (rest, deadline, why): (List<Text>, Str, Str) = each(
      ([done_line("s1", ["A"])], "0s", "s1 has already ended"),
      (
        [request_line("s2", "truck-1", 15), done_line("s2", [])],
        "2h",
        "in the manifest, truck-1 takes 20 min at Leeds",
      ),
    )
    lines = [request_line("s1", "bag-1"), done_line("s1", [])] + rest
    expect run_idle(bag_and_truck(offer: 30), lines, deadline)
      == CommandResult { exit_code: 2, stderr: "parcel-hunt: hunt.jsonl: line 3: {why}\n" }
  })
}

test "an end line that comes before its request line is refused" {
  with_depots(() => {
    lost = manifest_json(offer: 10, two_bags)
    lines: List<Text> = [
      request_line("s1", "bag-1"),
      end_line("s2", "unsent"),
      request_line("s2", "bag-2"),
    ]
    stderr = "parcel-hunt: hunt.jsonl: line 2: s2 hasn't been requested\n"
    expect run_idle(lost, lines, "2h") == CommandResult { exit_code: 2, stderr }
  })
}

test "only a rejected line may have `charged`, and only as false" {
  with_depots(() => {
    (rest, number): (List<Text>, Int) = each(
      ([`{"id":"s1","status":"declined","charged":false}`], 2),
      ([`{"id":"s1","status":"unsent","charged":false}`], 2),
      (
        [
          request_line("s2", "truck-1", 20, "York"),
          rejected_line("s1", 403, is_charged: false),
          `{"id":"s2","status":"rejected","code":403,"charged":true}`,
        ],
        4,
      ),
    )
    stderr = "parcel-hunt: hunt.jsonl: line {number}: it isn't a search's request or end\n"
    expect run_idle(leeds_and_york(10, 20), [request_line("s1", "bag-1")] + rest, "0s")
      == CommandResult { exit_code: 2, stderr }
  })
}
