{
  "width": 900,
  "height": 620,
  "days": 90,
  "seed": 2,
  "root": [110, 620],
  "walls": [
    {"x": 0, "y": 416, "width": 400, "height": 26},
    {"x": 640, "y": 494, "width": 260, "height": 126},
    {"x": 330, "y": 208, "width": 570, "height": 26},
    {"x": 0, "y": 130, "width": 90, "height": 286}
  ],
  "poles": [
    {"from": [150, 620], "to": [175, 490]},
    {"from": [120, 510], "to": [500, 475]},
    {"from": [490, 620], "to": [465, 300]},
    {"from": [500, 340], "to": [230, 290]},
    {"from": [250, 416], "to": [270, 110]},
    {"from": [240, 160], "to": [660, 95]},
    {"from": [630, 208], "to": [660, 0]}
  ],
  "openings": [
    {"x": 620, "y": 0, "width": 110, "height": 10, "slant": -35}
  ],
  "prunings": [
    {"day": 34}
  ]
}
