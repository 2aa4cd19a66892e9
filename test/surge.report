CHARGE at each sunset and at the end, in Ah. Drift is old minus new.
                     old monitor       new estimator  drift  actual
day 1 18:00  100.0 of 100.0 100%  70.0 of 100.0  70%  +30.0    69.0
day 2 04:00   42.4 of 100.0  42%  10.1 of 100.0  10%  +32.3       -

DRIFT by event
              for     Ah  cause                        crew's note
day 1 12:00  16 h   +4.3  old dropped fractions
day 1 17:59  10 s  +28.1  old reset on a high voltage  Surge
in all             +32.3

DRIFT by cause, in Ah
old lost a tiny drain           0.0
old dropped fractions          +4.3
old sat at full or empty        0.0
new sat at full                 0.0
old reset on a high voltage   +28.1
new confirmed a full battery    0.0
old changed its capacity        0.0
new measured the capacity       0.0

ADVICE to have 25% left at sunrise
day 1 18:00 to 04:00
  old  leave everything on
  new  18:00 switch off Freezer
Both would leave everything on for 0 of 1 night.
