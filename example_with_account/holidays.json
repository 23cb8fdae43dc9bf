{
  "from": "2027-01-01",
  "through": "2028-12-31",
  "days": {
    "2027-01-01": "New Year's Day",
    "2027-02-06": "Seollal",
    "2027-02-07": "Seollal",
    "2027-02-08": "Seollal",
    "2027-02-09": "Substitute holiday",
    "2027-03-01": "Independence Movement Day",
    "2027-05-05": "Children's Day",
    "2027-05-13": "Buddha's Birthday",
    "2027-06-06": "Memorial Day",
    "2027-08-15": "Liberation Day",
    "2027-08-16": "Substitute holiday",
    "2027-09-14": "Chuseok",
    "2027-09-15": "Chuseok",
    "2027-09-16": "Chuseok",
    "2027-10-03": "National Foundation Day",
    "2027-10-04": "Substitute holiday",
    "2027-10-09": "Hangul Day",
    "2027-10-11": "Substitute holiday",
    "2027-12-25": "Christmas Day",
    "2027-12-27": "Substitute holiday",
    "2028-01-01": "New Year's Day",
    "2028-01-26": "Seollal",
    "2028-01-27": "Seollal",
    "2028-01-28": "Seollal",
    "2028-03-01": "Independence Movement Day",
    "2028-04-12": "Election Day",
    "2028-05-02": "Buddha's Birthday",
    "2028-05-05": "Children's Day",
    "2028-06-06": "Memorial Day",
    "2028-08-15": "Liberation Day",
    "2028-10-02": "Chuseok",
    "2028-10-03": "Chuseok and National Foundation Day",
    "2028-10-04": "Chuseok",
    "2028-10-05": "Substitute holiday",
    "2028-10-09": "Hangul Day",
    "2028-12-25": "Christmas Day"
  }
}
