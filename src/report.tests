import ./manifest
import ./samples { Sketch, finding, has_originals_first, parcel, place, small, small_json }

test "the report has the finds, the searches, the leads and the minutes" {
  var hunt = Hunt.new(small())
  [cage, _, truck, bag] = ["cage-1", "bag-1", "truck-1", "bag-2"].map(name => {
    hunt.request(place(name)) else panic("it fits")
  }) else panic("there are four")

  hunt.settle(cage, finding(["B", "A"]))
  hunt.settle(truck, :canceled)
  hunt.settle(bag, finding([]))

  expect render(hunt, 2) == """
    Found 2 of 4 parcels.

    Parcels found
      parcel  place   depot
      A       cage-1  Leeds
      B       cage-1  Leeds

    Places checked
      place   depot  minutes  result
      cage-1  Leeds       10  found B, A
      bag-2   Leeds        8  found nothing

    Searches that weren't finished
      place    depot  minutes  reason
      bag-1    York         5  no longer needed
      truck-1  York        20  no answer

    Best remaining leads
      place    depot  score  last search  could hold
      truck-1  York    1.00  no answer    C, D
      cage-1   Leeds   0.43  found B, A   C

    Still missing
      parcel  held by
      C       cage-1, truck-1
      D       truck-1, bag-2

    Depot minutes
      depot  offered  requested  left
      Leeds       20         18     2
      York        30         25     5

    """
}

test "a lead shows how its latest search ended" {
  var hunt = Hunt.new(small())
  for outcome in [finding(["A"]), :canceled] {
    hunt.settle(hunt.request(place("cage-1")) else panic("it fits"), outcome)
  }

  expect leads(hunt, 10).first_where(row => row[0] == "cage-1") is some(lead)
    and lead[3] == "no answer"
}

test "of two equal leads, the earlier comes first" (sketch: Sketch) {
  hunt = Hunt.new(sketch.manifest_with_twins())
  expect has_originals_first(leads(hunt, 10).map(row => row[0]))
}

test "an empty manifest has an empty report" {
  hunt = Hunt.new(manifest.parse(`{"depots":[],"places":[],"parcels":[]}`))
  expect render(hunt, 10).starts_with("Found 0 of 0 parcels.\n\nParcels found: none\n")
}

test "a name can't forge a line or control the terminal" {
  hunt = Hunt.new(manifest.parse(small_json.replace(`"A"`, `"A\n\u001b[2J"`)))
  expect render(hunt, 10).lines().size == render(Hunt.new(small()), 10).lines().size
  expect not render(hunt, 10).has(0x1b)
}
