sensor,blocked_s,cleared_s
scanner,0.00,0.70
scanner,3.00,3.55
scanner,6.00,6.90
scanner,7.50,8.10
incline,12.00,12.70
scanner,12.00,12.80
scanner,15.00,15.45
incline,15.80,16.35
incline,18.00,18.90
scanner,18.00,19.00
incline,19.50,20.10
incline,24.00,24.80
curve,28.00,29.40
incline,30.00,31.00
curve,31.80,32.90
curve,34.00,37.00
sorter,38.00,38.47
curve,40.00,41.60
sorter,41.80,42.17
sorter,44.00,44.60
sorter,45.80,46.20
curve,46.00,48.00
sorter,50.00,50.53
sorter,76.00,76.67
