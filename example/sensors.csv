sensor,position_m,speed_m_s
scanner,0,1
incline,12,1
curve,20,0.5
sorter,35,1.5
