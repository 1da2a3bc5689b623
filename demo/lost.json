{
  "depots": [
    {"name": "Leeds", "offered_minutes": 60, "crews": 2},
    {"name": "York", "offered_minutes": 45, "crews": 1},
    {"name": "Hull", "offered_minutes": 40, "crews": 1},
    {"name": "Derby", "offered_minutes": 50, "crews": 2}
  ],
  "places": [
    {"name": "truck-1", "kind": "truck", "depot": "Leeds"},
    {"name": "truck-2", "kind": "truck", "depot": "York"},
    {"name": "truck-3", "kind": "truck", "depot": "Hull"},
    {"name": "truck-4", "kind": "truck", "depot": "Derby"},
    {"name": "truck-5", "kind": "truck", "depot": "Leeds"},
    {"name": "cage-02", "kind": "cage", "depot": "York"},
    {"name": "cage-03", "kind": "cage", "depot": "Derby"},
    {"name": "cage-04", "kind": "cage", "depot": "Leeds"},
    {"name": "cage-05", "kind": "cage", "depot": "Leeds"},
    {"name": "cage-06", "kind": "cage", "depot": "Leeds"},
    {"name": "cage-08", "kind": "cage", "depot": "Leeds"},
    {"name": "cage-09", "kind": "cage", "depot": "York"},
    {"name": "cage-10", "kind": "cage", "depot": "Leeds"},
    {"name": "bag-02", "kind": "bag", "depot": "Derby"},
    {"name": "bag-03", "kind": "bag", "depot": "Derby"},
    {"name": "bag-04", "kind": "bag", "depot": "Leeds"},
    {"name": "bag-05", "kind": "bag", "depot": "York"},
    {"name": "bag-06", "kind": "bag", "depot": "Leeds"},
    {"name": "bag-10", "kind": "bag", "depot": "York"},
    {"name": "bag-12", "kind": "bag", "depot": "Derby"},
    {"name": "bag-14", "kind": "bag", "depot": "York"},
    {"name": "bag-15", "kind": "bag", "depot": "Leeds"},
    {"name": "bag-16", "kind": "bag", "depot": "York"},
    {"name": "bag-18", "kind": "bag", "depot": "Derby"},
    {"name": "bag-19", "kind": "bag", "depot": "York"},
    {"name": "bag-20", "kind": "bag", "depot": "Leeds"},
    {"name": "bag-22", "kind": "bag", "depot": "York"}
  ],
  "parcels": [
    {"name": "P01", "held_by": ["bag-05", "cage-05", "truck-5"]},
    {"name": "P02", "held_by": ["bag-16", "cage-06", "truck-1"]},
    {"name": "P03", "held_by": ["bag-22", "cage-02", "truck-2"]},
    {"name": "P04", "held_by": ["bag-02", "cage-02", "truck-2"]},
    {"name": "P05", "held_by": ["bag-14", "cage-04", "truck-4"]},
    {"name": "P06", "held_by": ["bag-05", "cage-05", "truck-5"]},
    {"name": "P07", "held_by": ["bag-14", "cage-04", "truck-4"]},
    {"name": "P08", "held_by": ["bag-20", "cage-10", "truck-5"]},
    {"name": "P09", "held_by": ["bag-10", "cage-10", "truck-5"]},
    {"name": "P10", "held_by": ["bag-12", "cage-02", "truck-2"]},
    {"name": "P11", "held_by": ["bag-03", "cage-03", "truck-3"]},
    {"name": "P12", "held_by": ["bag-16", "cage-06", "truck-1"]},
    {"name": "P13", "held_by": ["bag-20", "cage-10", "truck-5"]},
    {"name": "P14", "held_by": ["bag-19", "cage-09", "truck-4"]},
    {"name": "P15", "held_by": ["bag-22", "cage-02", "truck-2"]},
    {"name": "P16", "held_by": ["bag-20", "cage-10", "truck-5"]},
    {"name": "P17", "held_by": ["bag-14", "cage-04", "truck-4"]},
    {"name": "P18", "held_by": ["bag-03", "cage-03", "truck-3"]},
    {"name": "P19", "held_by": ["bag-03", "cage-03", "truck-3"]},
    {"name": "P20", "held_by": ["bag-02", "cage-02", "truck-2"]},
    {"name": "P21", "held_by": ["bag-20", "cage-10", "truck-5"]},
    {"name": "P22", "held_by": ["bag-15", "cage-05", "truck-5"]},
    {"name": "P23", "held_by": ["bag-16", "cage-06", "truck-1"]},
    {"name": "P24", "held_by": ["bag-06", "cage-06", "truck-1"]},
    {"name": "P25", "held_by": ["bag-02", "cage-02", "truck-2"]},
    {"name": "P26", "held_by": ["bag-03", "cage-03", "truck-3"]},
    {"name": "P27", "held_by": ["bag-14", "cage-04", "truck-4"]},
    {"name": "P28", "held_by": ["bag-18", "cage-08", "truck-3"]},
    {"name": "P29", "held_by": ["bag-14", "cage-04", "truck-4"]},
    {"name": "P30", "held_by": ["bag-19", "cage-09", "truck-4"]},
    {"name": "P31", "held_by": ["bag-10", "cage-10", "truck-5"]},
    {"name": "P32", "held_by": ["bag-10", "cage-10", "truck-5"]},
    {"name": "P33", "held_by": ["bag-12", "cage-02", "truck-2"]},
    {"name": "P34", "held_by": ["bag-03", "cage-03", "truck-3"]},
    {"name": "P35", "held_by": ["bag-15", "cage-05", "truck-5"]},
    {"name": "P36", "held_by": ["bag-10", "cage-10", "truck-5"]},
    {"name": "P37", "held_by": ["bag-02", "cage-02", "truck-2"]},
    {"name": "P38", "held_by": ["bag-03", "cage-03", "truck-3"]},
    {"name": "P39", "held_by": ["bag-15", "cage-05", "truck-5"]},
    {"name": "P40", "held_by": ["bag-10", "cage-10", "truck-5"]},
    {"name": "P41", "held_by": ["bag-06", "cage-06", "truck-1"]},
    {"name": "P42", "held_by": ["bag-03", "cage-03", "truck-3"]},
    {"name": "P43", "held_by": ["bag-06", "cage-06", "truck-1"]},
    {"name": "P44", "held_by": ["bag-22", "cage-02", "truck-2"]},
    {"name": "P45", "held_by": ["bag-12", "cage-02", "truck-2"]},
    {"name": "P46", "held_by": ["bag-16", "cage-06", "truck-1"]},
    {"name": "P47", "held_by": ["bag-12", "cage-02", "truck-2"]},
    {"name": "P48", "held_by": ["bag-06", "cage-06", "truck-1"]},
    {"name": "P49", "held_by": ["bag-20", "cage-10", "truck-5"]},
    {"name": "P50", "held_by": ["bag-15", "cage-05", "truck-5"]},
    {"name": "P51", "held_by": ["bag-03", "cage-03", "truck-3"]},
    {"name": "P52", "held_by": ["bag-04", "cage-04", "truck-4"]},
    {"name": "P53", "held_by": ["bag-03", "cage-03", "truck-3"]},
    {"name": "P54", "held_by": ["bag-04", "cage-04", "truck-4"]},
    {"name": "P55", "held_by": ["bag-15", "cage-05", "truck-5"]},
    {"name": "P56", "held_by": ["bag-14", "cage-04", "truck-4"]},
    {"name": "P57", "held_by": ["bag-12", "cage-02", "truck-2"]},
    {"name": "P58", "held_by": ["bag-16", "cage-06", "truck-1"]},
    {"name": "P59", "held_by": ["bag-14", "cage-04", "truck-4"]},
    {"name": "P60", "held_by": ["bag-05", "cage-05", "truck-5"]}
  ]
}
