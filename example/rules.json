{
  "members": ["Ann", "Bo", "Cy", "Di"],
  "voting": {
    "quorum": 3,
    "rounds": [
      {"accept_percent": 100, "reject_percent": 75},
      {"accept_percent": 75, "reject_percent": 75},
      {"accept_percent": 66, "reject_percent": 50}
    ]
  },
  "review_list": ["Little Egret", "Hoopoe", "Ivory Gull"],
  "common_species": ["Robin"],
  "counting": {"years": 5, "remove_at": 2, "restore_below": 1}
}
