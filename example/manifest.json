{
  "pallets": [
    {"label": "P1", "cases": [
      {"label": "C1", "packs": ["S11", "S12", "S13"]},
      {"label": "C2", "packs": ["S21", "S22"]}
    ]},
    {"label": "P2", "cases": [
      {"label": "C3", "packs": ["S31", "S32", "S33"]},
      {"label": "C4", "packs": ["S41"]}
    ]}
  ],
  "cases": [{"label": "C5", "packs": ["S51"]}]
}
