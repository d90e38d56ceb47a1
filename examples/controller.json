{
  "lift": 28,
  "friction": [[200, 2.1], [400, 7.8], [600, 16.9]],
  "standby": 1,
  "deadband": 20,
  "demands": [160, 201, 228, 240, 230, 245, 225, 0, 330],
  "pumps": [
    {
      "name": "Jockey",
      "min_flow": 25,
      "speed": {"min": 60, "max": 100},
      "head": [[0, 50], [30, 48.5], [60, 44], [90, 36.5], [120, 26]],
      "efficiency": [[0, 0], [30, 45], [60, 67], [90, 71], [120, 58]]
    },
    {
      "name": "North",
      "min_flow": 70,
      "speed": {"min": 65, "max": 100},
      "head": [[0, 56], [75, 54], [150, 48.5], [225, 39.5], [300, 26.5]],
      "efficiency": [[0, 0], [75, 51], [150, 74], [225, 78], [300, 63]]
    },
    {
      "name": "South",
      "min_flow": 60,
      "head": [[0, 48], [60, 46.5], [120, 42], [180, 34], [240, 23]],
      "efficiency": [[0, 0], [60, 52], [120, 76], [180, 82], [240, 68]]
    },
    {
      "name": "East",
      "min_flow": 50,
      "head": [[0, 52], [50, 50], [100, 44], [150, 34], [180, 26]],
      "efficiency": [[0, 0], [50, 50], [100, 71], [150, 72], [180, 62]]
    },
    {
      "name": "West",
      "out_of_service": true,
      "min_flow": 90,
      "head": [[0, 58], [150, 53], [300, 38], [380, 25]],
      "efficiency": [[0, 0], [150, 68], [300, 83], [380, 70]]
    }
  ]
}
