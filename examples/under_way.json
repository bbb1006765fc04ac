{
  "max_score": 50,
  "boundaries": { "A": 40, "B": 32, "C": 24 },
  "minutes_per_reading": 15,
  "checks_per_marker": 2,
  "spare_minutes": { "Ann": 15, "Bo": 30, "Cy": 45 },
  "teachers": {
    "Ola": ["Ann"], "Pat": ["Ann"], "Quin": ["Ann"], "Raj": ["Bo"], "Sam": ["Bo"],
    "Tia": ["Bo"], "Uma": ["Cy"], "Vic": ["Cy"], "Wen": ["Bo", "Cy"], "Zoe": []
  },
  "essays": {
    "H01": { "student": "Ola", "marker": "Bo", "score": 18 },
    "H02": { "student": "Pat", "marker": "Bo", "score": 31 },
    "H03": { "student": "Quin", "marker": "Bo", "score": 46 },
    "H04": { "student": "Raj", "marker": "Ann", "score": 39 },
    "H05": { "student": "Sam", "marker": "Ann", "score": 12 },
    "H06": { "student": "Tia", "marker": "Bo", "score": 40 },
    "H07": { "student": "Uma", "marker": "Ann", "score": 22 },
    "H08": { "student": "Vic", "marker": "Bo", "score": 28 },
    "H09": { "student": "Wen", "marker": "Ann", "score": 35 },
    "H10": { "student": "Zoe", "marker": "Ann", "score": 30 }
  },
  "appeals": ["H04", "H01", "H03"],
  "disagreements": [
    { "marker": "Ann", "first_score": 25, "second_score": 28 },
    { "marker": "Ann", "first_score": 33, "second_score": 37 },
    { "marker": "Bo", "first_score": 41, "second_score": 40 },
    { "marker": "Bo", "first_score": 20, "second_score": 20 }
  ],
  "handed_out": {
    "H01": { "reader": "Cy" },
    "H04": { "reader": "Cy", "second_score": 42 },
    "H06": { "reader": "Ann", "second_score": 40 },
    "H07": { "reader": "Bo" },
    "H08": { "reader": "Ann" },
    "H10": { "reader": "Bo" }
  }
}
