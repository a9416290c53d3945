{
  "hillside": "first_fold",
  "attempts": {
    "first_fold": {
      "seed": 20270108,
      "moves": [
        {"discard": 0},
        {"discard": 1},
        {"lay": [1, {"top_left": {"x": 4, "y": 4}, "pose": {"turns": 2, "is_flipped": true}}]},
        {"lay": [1, {"top_left": {"x": 5, "y": 3}, "pose": {"turns": 2, "is_flipped": true}}]},
        {"lay": [0, {"top_left": {"x": 4, "y": 2}, "pose": {"turns": 0, "is_flipped": false}}]},
        {"lay": [0, {"top_left": {"x": 4, "y": 2}, "pose": {"turns": 1, "is_flipped": true}}]}
      ]
    },
    "vicuna_pass": {
      "moves": [
        {"lay": [0, {"top_left": {"x": 4, "y": 2}, "pose": {"turns": 1, "is_flipped": false}}]},
        "finish"
      ]
    }
  },
  "best": {"first_fold": 114}
}
