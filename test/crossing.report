CHARGE at each sunset and at the end, in Ah. Drift is old minus new.
                      old monitor        new estimator   drift  actual
day 1 18:10   396.2 of 400.0  99%  396.1 of 400.0  99%    +0.2   306.1
day 2 18:10   347.2 of 400.0  86%  345.8 of 400.0  86%    +1.4   255.1
day 3 18:10   292.0 of 400.0  73%  289.4 of 400.0  72%    +2.6   198.2
day 4 18:10   396.1 of 400.0  99%  319.4 of 323.4  98%   +76.7   306.0
day 5 18:10   396.0 of 400.0  98%  319.2 of 323.4  98%   +76.8   305.8
day 6 18:10   396.1 of 400.0  99%  319.3 of 323.4  98%   +76.7   305.9
day 7 18:10   365.6 of 400.0  91%  287.8 of 323.4  88%   +77.9   273.5
day 8 18:10   394.3 of 400.0  98%  257.7 of 323.4  79%  +136.6   242.6
day 9 18:10   363.4 of 400.0  90%  225.8 of 323.4  69%  +137.6   210.0
day 10 18:10  396.1 of 400.0  99%  319.3 of 323.4  98%   +76.8   305.9
day 11 18:10  396.2 of 400.0  99%  319.5 of 323.4  98%   +76.7   306.0
day 12 18:10  344.6 of 400.0  86%  266.5 of 323.4  82%   +78.1   252.5
day 13 18:10  149.7 of 200.0  74%  285.9 of 323.4  88%  -136.2   270.5
day 14 18:10  178.7 of 200.0  89%  314.1 of 323.4  97%  -135.4   297.2
day 15 18:10  196.0 of 200.0  98%  319.3 of 323.4  98%  -123.2   305.8
day 16 18:10  196.2 of 200.0  98%  319.5 of 323.4  98%  -123.3   306.1
day 17 18:10  195.8 of 200.0  97%  319.0 of 323.4  98%  -123.2   305.6
day 18 18:10  196.2 of 200.0  98%  319.5 of 323.4  98%  -123.3   306.0
day 19 08:00   97.7 of 200.0  48%  218.7 of 323.4  67%  -121.0       -

DRIFT by event
                 for      Ah  cause                        crew's note
day 1 17:10     50 h    +2.9  old dropped fractions
day 3 20:00     10 h    +2.2  old lost a tiny drain        Becalmed, with only a light and the gas alarm on
day 3 21:59     10 s   +76.6  new measured the capacity    Becalmed, with only a light and the gas alarm on
day 4 08:17     10 s   +51.6  old reset on a high voltage  Motoring south to find the wind
day 4 08:17      2 h   -56.6  old sat at full or empty     Motoring south to find the wind
day 5 13:24     10 s   +15.6  old reset on a high voltage
day 5 13:24   85 min   -15.6  old sat at full or empty
day 6 13:27     10 s   +15.2  old reset on a high voltage
day 6 13:27   85 min   -15.2  old sat at full or empty
day 6 16:54     88 h    +5.3  old dropped fractions
day 8 16:40     10 s   +57.6  old reset on a high voltage  A squall spins up the wind generator
day 10 09:11     2 h   -62.9  old sat at full or empty
day 11 13:40    10 s   +15.0  old reset on a high voltage
day 11 13:40  83 min   -15.0  old sat at full or empty
day 11 17:06    93 h    +4.2  old dropped fractions
day 13 05:30    10 s  -215.2  old changed its capacity     Electric kettle on the inverter
day 15 14:20    10 s   +20.6  old reset on a high voltage
day 15 14:21  51 min    -9.7  old sat at full or empty
day 15 16:54    15 h    +2.3  old dropped fractions
day 16 08:42    10 s   +58.3  old reset on a high voltage  Motoring through a lull
day 16 08:42     2 h   -59.2  old sat at full or empty     Motoring through a lull
day 17 13:25    10 s   +13.8  old reset on a high voltage
day 17 13:25  80 min   -13.9  old sat at full or empty
day 18 13:06    10 s   +19.1  old reset on a high voltage
day 18 13:06  93 min   -19.2  old sat at full or empty
day 18 16:59    15 h    +2.4  old dropped fractions
                        -1.2  64 smaller events
in all                -121.0

DRIFT by cause, in Ah
old lost a tiny drain           +2.6
old dropped fractions          +24.5
old sat at full or empty      -267.4
new sat at full                  0.0
old reset on a high voltage   +266.8
new confirmed a full battery    -8.8
old changed its capacity      -215.2
new measured the capacity      +76.6

ADVICE to have 50% left at sunrise
day 3 18:10 to 06:20
  old  18:10 switch off Satellite link
  new  18:10 switch off Satellite link
       22:00 keep off Cabin fans, Freezer, Cabin lights, Fridge
day 8 18:10 to 06:20
  old  leave everything on
  new  18:10 switch off Satellite link
day 9 18:10 to 06:20
  old  leave everything on
  new  18:10 switch off Satellite link, Cabin fans, Freezer
day 12 18:10 to 06:20
  old  05:30 switch off Satellite link, Cabin fans, Freezer, Cabin lights, Fridge
       05:30 charge the battery, as there's nothing more to switch off
  new  05:33 switch off Satellite link, Cabin fans
       05:34 switch off Freezer
day 13 18:10 to 06:20
  old  18:10 switch off Satellite link, Cabin fans, Freezer, Cabin lights, Fridge
  new  leave everything on
day 14 18:10 to 06:20
  old  18:10 switch off Satellite link, Cabin fans
  new  leave everything on
day 15 18:10 to 06:20
  old  18:10 switch off Satellite link
  new  leave everything on
day 16 18:10 to 06:20
  old  18:10 switch off Satellite link
  new  leave everything on
day 17 18:10 to 06:20
  old  18:10 switch off Satellite link
  new  leave everything on
day 18 18:10 to 06:20
  old  18:10 switch off Satellite link
  new  leave everything on
Both would leave everything on for 8 of 18 nights.
