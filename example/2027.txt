The Kims of Andong, lunar year 2027
Sun 2027-02-07 to Wed 2028-01-26

Tue 2027-05-04 (lunar 3/28), hosted by Andong
  Rite for 3/30
    Kim Yong-gyun (generation 24)
  Rite for 3/29
    Kim Hyeon-dong (generation 27)
  Invite by Tue 2027-03-23: Toronto
  Invite by Tue 2027-04-20: Jeju
  Invite by Tue 2027-04-27: Andong, Daegu, Seoul

Sun 2027-06-13 (lunar 5/9), hosted by Daegu
  Rite for leap 5/10
    Kim Tae-jin (generation 25)
  Invite by Thu 2027-04-29: Toronto
  Invite by Mon 2027-05-31: Jeju
  Invite by Mon 2027-06-07: Andong, Daegu, Seoul

Sun 2027-09-19 (lunar 8/19), hosted by Seoul
  Combined rite "Jong-han and his wife" for 8/22, moved from Tue 2027-09-21
    Kim Jong-han (generation 26)
    Lady Yi of Jeonju (generation 26)
  Invite by Tue 2027-08-03: Toronto
  Invite by Wed 2027-09-01: Jeju
  Invite by Wed 2027-09-08: Andong, Daegu, Seoul

Sat 2027-11-13 (lunar 10/16), hosted by Seoul
  Shared rite for 10/15, moved from Fri 2027-11-12
    Kim Sang-ro (generation 22)
    Kim Byeong-hak (generation 23)
  Invite by Thu 2027-09-30: Toronto
  Invite by Mon 2027-11-01: Jeju
  Invite by Mon 2027-11-08: Andong, Daegu, Seoul

Sun 2027-11-28 (lunar 11/1), hosted by Andong
  Rite for 11/2
    Kim Yeong-su (generation 28)
  Invite by Mon 2027-10-18: Toronto
  Invite by Mon 2027-11-15: Jeju
  Invite by Mon 2027-11-22: Andong, Daegu, Seoul
