{
  "cases": [
    {"label": "(00)050123450000000015", "packs": [
      "(01)05012345678900(21)A1(10)L7(17)270731",
      "(01)05012345678900(21)A2(10)L7(17)270731"
    ]},
    {"label": "(00)050123450000000022", "packs": [
      "(01)04006381333931(21)B1(10)M2(17)270531"
    ]}
  ]
}
