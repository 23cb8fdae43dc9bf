"""Writes the three files of a large lineage, whose table nearly fills the solar calendar."""
import datetime, json, os

years = range(1, 9991)

# No year has a leap month.
first_days, rows, day = {}, ["year,month,leap,first_day,days"], datetime.date(1, 2, 1)
for year in years:
    for month in range(1, 13):
        first_days[year, month] = day
        days = 30 - month % 2
        rows.append(f"{year},{month},false,{day},{days}")
        day += datetime.timedelta(days)

def households(count):
    return [{"name": f"집 {n}", "notice_days": 5} for n in range(count)]

# Generation 1 is in the shared rite, on 10/15, and generation 5 has rites at home.
def write(folder, shared_rite_moves=False, **records):
    os.mkdir(folder)
    with open(f"{folder}/months.csv", "w") as file:
        file.write("\n".join(rows) + "\n")
    with open(f"{folder}/holidays.json", "w") as file:
        json.dump({"from": "0001-01-01", "through": "9999-12-31", "days": {}}, file)
    with open(f"{folder}/family.json", "w") as file:
        json.dump({
            "name": "큰 문중",
            "customs": {"leap_month": "regular_month", "missing_thirtieth": "next_day",
                        "on_eve": False, "weekend": "after", "combine_same_day": True,
                        "generations_at_home": 4},
            "shared_rite": {"date": {"month": 10, "day": 15}, "movable": shared_rite_moves},
            "heads": [{"from_year": 1, "generation": 6}],
            "first_turn_year": 1,
            **records,
        }, file)
