sensor,time_s,speed_m_s
sorter,52,0
sorter,72,1.5
