{
  "name": "The Kims of Andong",
  "customs": {
    "leap_month": "leap_month_if_any",
    "missing_thirtieth": "twenty_ninth",
    "on_eve": true,
    "weekend": "nearest",
    "combine_same_day": true,
    "generations_at_home": 4
  },
  "shared_rite": {"date": {"month": 10, "day": 15}, "movable": true},
  "heads": [
    {"from_year": 1999, "generation": 28},
    {"from_year": 2028, "generation": 29}
  ],
  "ancestors": [
    {"name": "Kim Sang-ro", "generation": 22},
    {"name": "Kim Byeong-hak", "generation": 23},
    {"name": "Kim Yong-gyun", "generation": 24, "memorial": {"month": 3, "day": 30}},
    {"name": "Kim Tae-jin", "generation": 25, "memorial": {"month": 5, "day": 10, "leap": true}},
    {"name": "Kim Jong-han", "generation": 26, "memorial": {"month": 8, "day": 22},
     "combined_rite": "Jong-han and his wife", "movable": true},
    {"name": "Lady Yi of Jeonju", "generation": 26, "memorial": {"month": 2, "day": 3},
     "combined_rite": "Jong-han and his wife", "movable": true},
    {"name": "Kim Hyeon-dong", "generation": 27, "memorial": {"month": 3, "day": 29}, "died_in": 1998},
    {"name": "Kim Yeong-su", "generation": 28, "memorial": {"month": 11, "day": 2}, "died_in": 2026}
  ],
  "households": [
    {"name": "Andong", "notice_days": 5},
    {"name": "Daegu", "notice_days": 5},
    {"name": "Seoul", "notice_days": 5},
    {"name": "Jeju", "notice_days": 10, "hosts": false},
    {"name": "Toronto", "notice_days": 30, "hosts": false}
  ],
  "first_turn_year": 2025,
  "hosting": {"from_year": 2027, "shared_host": "Andong",
    "hosted_before": [{"household": "Seoul", "gatherings": 2}],
    "usual": [{"ancestor": "Kim Tae-jin", "generation": 25, "household": "Andong"}],
    "agreed": [{"date": "2027-06-13", "household": "Jeju"}],
    "excused": [{"household": "Daegu", "from": "2027-05-01", "through": "2027-12-31"}]}
}
