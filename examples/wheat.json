{
  "name": "Example wheat standard",
  "grades": ["Grade I", "Grade II", "Grade III"],
  "stages": [
    {"name": "whole lot", "allowed_loss_percent": 0.2, "min_sample_mg": 250000, "defects": ["stones", "chaff"]},
    {"name": "clean grain", "allowed_loss_percent": 0.2, "min_sample_mg": 50000, "defects": ["broken"]},
    {"name": "whole kernels", "allowed_loss_percent": 0.5, "min_sample_mg": 10000, "defects": ["damaged", "weevilled"]}
  ],
  "max_moisture_percent": [12, 13, 14],
  "max_moisture_spread_percent": 2,
  "factors": [
    {"name": "stones", "defects": ["stones"], "basis": "whole lot", "max_percent": [0.25, 0.5, 1]},
    {"name": "foreign matter", "defects": ["stones", "chaff"], "basis": "whole lot", "max_percent": [0.75, 1.5, 2.5]},
    {"name": "broken", "defects": ["broken"], "basis": "clean grain", "max_percent": [2, 4, 6]},
    {"name": "damaged", "defects": ["damaged", "weevilled"], "basis": "clean grain", "max_percent": [2, 4, 6]},
    {"name": "total defects", "defects": ["stones", "chaff", "broken", "damaged", "weevilled"], "basis": "whole lot", "max_percent": [4, 7, null]}
  ],
  "dry_to_percent": 12,
  "cleaning": {"removes_percent": {"stones": 95, "chaff": 90, "broken": 50}, "sound_loss_percent": 0.2}
}
