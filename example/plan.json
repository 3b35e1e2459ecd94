{
  "reference": "Đợt 1",
  "scale": {"min": 0, "max": 10, "step": 0.25},
  "cutoffs": [
    {"name": "Đạt", "score": 5},
    {"name": "Giỏi", "score": 8, "margin": 0.25}
  ],
  "min_support": 15,
  "papers": [
    {"name": "Đợt 1", "max": 20},
    {"name": "Đợt 2", "max": 20},
    {"name": "Thi bù", "max": 20}
  ],
  "shared": [
    {"name": "Đại số", "max": 6, "papers": ["Đợt 1", "Đợt 2"]},
    {"name": "Hình học", "max": 5, "papers": ["Đợt 2", "Thi bù"]}
  ]
}
