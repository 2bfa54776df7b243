{
  "width": 700,
  "height": 620,
  "days": 80,
  "seed": 2,
  "root": [160, 620],
  "walls": [
    {"x": 0, "y": 0, "width": 120, "height": 416},
    {"x": 300, "y": 520, "width": 130, "height": 100},
    {"x": 430, "y": 390, "width": 270, "height": 230},
    {"x": 580, "y": 0, "width": 120, "height": 390}
  ],
  "openings": [
    {"x": 470, "y": 70, "width": 72, "height": 100, "slant": -40}
  ]
}
