year,month,leap,first_day,days
2025,1,false,2025-01-29,30
2025,2,false,2025-02-28,29
2025,3,false,2025-03-29,30
2025,4,false,2025-04-28,29
2025,5,false,2025-05-27,29
2025,6,false,2025-06-25,30
2025,6,true,2025-07-25,29
2025,7,false,2025-08-23,30
2025,8,false,2025-09-22,29
2025,9,false,2025-10-21,30
2025,10,false,2025-11-20,30
2025,11,false,2025-12-20,30
2025,12,false,2026-01-19,29
2026,1,false,2026-02-17,30
2026,2,false,2026-03-19,29
2026,3,false,2026-04-17,30
2026,4,false,2026-05-17,29
2026,5,false,2026-06-15,29
2026,6,false,2026-07-14,30
2026,7,false,2026-08-13,29
2026,8,false,2026-09-11,30
2026,9,false,2026-10-11,29
2026,10,false,2026-11-09,30
2026,11,false,2026-12-09,30
2026,12,false,2027-01-08,30
2027,1,false,2027-02-07,29
2027,2,false,2027-03-08,30
2027,3,false,2027-04-07,29
2027,4,false,2027-05-06,30
2027,5,false,2027-06-05,29
2027,6,false,2027-07-04,29
2027,7,false,2027-08-02,30
2027,8,false,2027-09-01,29
2027,9,false,2027-09-30,29
2027,10,false,2027-10-29,30
2027,11,false,2027-11-28,30
2027,12,false,2027-12-28,30
2028,1,false,2028-01-27,29
2028,2,false,2028-02-25,30
2028,3,false,2028-03-26,30
2028,4,false,2028-04-25,29
2028,5,false,2028-05-24,30
2028,5,true,2028-06-23,29
2028,6,false,2028-07-22,29
2028,7,false,2028-08-20,30
2028,8,false,2028-09-19,29
2028,9,false,2028-10-18,29
2028,10,false,2028-11-16,30
2028,11,false,2028-12-16,30
2028,12,false,2029-01-15,29
2029,1,false,2029-02-13,30
2029,2,false,2029-03-15,30
2029,3,false,2029-04-14,29
2029,4,false,2029-05-13,30
2029,5,false,2029-06-12,30
2029,6,false,2029-07-12,29
2029,7,false,2029-08-10,29
2029,8,false,2029-09-08,30
2029,9,false,2029-10-08,29
2029,10,false,2029-11-06,29
2029,11,false,2029-12-05,30
2029,12,false,2030-01-04,30
2030,1,false,2030-02-03,29
2030,2,false,2030-03-04,30
2030,3,false,2030-04-03,29
2030,4,false,2030-05-02,30
2030,5,false,2030-06-01,30
2030,6,false,2030-07-01,29
2030,7,false,2030-07-30,30
2030,8,false,2030-08-29,29
2030,9,false,2030-09-27,30
2030,10,false,2030-10-27,29
2030,11,false,2030-11-25,30
2030,12,false,2030-12-25,29
