{
  "bag-03": ["P11", "P18", "P19", "P26", "P34", "P38", "P51", "P53"],
  "bag-06": ["P24"],
  "bag-10": ["P09"],
  "bag-12": ["P45"],
  "bag-14": ["P05", "P07", "P27", "P29", "P56", "P59"],
  "bag-18": ["P28"],
  "bag-19": ["P14", "P30"],
  "bag-20": ["P08", "P13"],
  "cage-02": ["P03", "P04", "P10", "P15", "P20", "P25", "P33", "P37", "P44", "P47", "P57"],
  "cage-04": ["P17"],
  "cage-05": ["P35", "P50"],
  "cage-06": ["P02", "P12", "P23", "P41", "P43", "P46", "P48"],
  "truck-5": ["P01", "P06", "P16", "P21", "P22", "P32", "P36", "P40", "P49", "P55", "P60"]
}
