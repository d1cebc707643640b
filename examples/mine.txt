# A small platinum mine with two levels. Air goes down the main shaft and up the return raise.
BEGIN
TUNNEL shaft      surface  level-1   0.02
TUNNEL subshaft   level-1  level-2   0.05
TUNNEL merensky   level-1  return-1  1.2    # the upper stope
TUNNEL haulage    level-2  far-end   0.3
TUNNEL ug2        far-end  return-2  0.9    # the lower stope
TUNNEL crosscut   level-1  return-1  0.4
TUNNEL subraise   return-2 return-1  0.08
TUNNEL raise      return-1 surface   0.04
DOOR crosscut 400
FAN raise 0:2600 60:2200 120:1200 160:0
AREA merensky-crew merensky 25
AREA ug2-crew      ug2      33
COMMIT
