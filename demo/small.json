{
  "depots": [{"name": "Leeds", "offered_minutes": 10}],
  "places": [
    {"name": "bag-02", "kind": "bag", "depot": "Leeds"},
    {"name": "bag-19", "kind": "bag", "depot": "Leeds"},
    {"name": "cage-04", "kind": "cage", "depot": "Leeds", "search_minutes": 15}
  ],
  "parcels": [
    {"name": "P14", "held_by": ["bag-19", "cage-04"]},
    {"name": "P17", "held_by": ["bag-02", "cage-04"]},
    {"name": "P30", "held_by": ["bag-19"]}
  ]
}
